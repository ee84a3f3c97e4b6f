// Where each sample and each sub-pool is in the drawing of the pool, and what its tip says.
import ../rules/forecast { Forecast }
import ../rules/portion { Portion }
import ../rules/recipe { Recipe }
import ../rules/sub_pools { SubPool }
import ../text/tube_names { sub_pool_name }
import ./format { hue_of, percent, tidy }

// What a piece of the drawing stands for: a sample, by its id, or a sub-pool, by its position.
pub type Subject = sample(Int) | sub_pool(Size)

// Both are percentages of the drawing's width.
pub data Span { start: F64 = 0.0, width: F64 = 0.0 }

pub fn Span.end(self) -> F64 { @start + @width }

fn Span.next(self, fraction: F64) -> Span { Span { start: @end(), width: 100.0 * fraction } }

// What one step puts in the tube. Only a sub-pool's layer has a name.
pub data Layer { key subject: Subject, name: Text = "", volume: Text, tip: Text, span: Span }

// Where a sample is in the tube: the layer that it's in, and its part of that.
pub data Place { layer: Subject, span: Span }

// A sample's reads, and its place in the tube.
pub data Band { key id: Int, name: Text, share: Text, tip: Text, reads: Span, place: Place }

pub data Drawing { bands: List<Band>, layers: List<Layer> }

// The reads are in the table's order, and the tube's layers are in the bench sheet's.
pub fn drawing_of(recipe: Recipe, forecasts: [Forecast]) -> Drawing {
  tube = lay_out_tube(recipe)
  var drawing = Drawing { bands: [], layers: tube.sub_pools }, reads = Span {}
  for at, portion in recipe.portions {
    (id, name) = (portion.sample.id, portion.sample.name)
    place = tube.places.get(id) else panic("every portion goes in the tube")
    (share, volume) = (percent(forecasts[at].share()), tidy(portion.volume))
    tip = "{name}: {share} of the reads, from {volume}\u{a0}µL{route_of(portion, place)}"
    reads = reads.next(forecasts[at].share())
    drawing.bands.push(Band { id, name, share, tip, reads, place })
    if place.layer is :sample(_) {
      drawing.layers.push(Layer { subject: place.layer, volume, tip, span: place.span })
    }
  }

  drawing
}

// How a sample's tip ends, if it doesn't go straight into the pool.
fn route_of(portion: Portion, place: Place) -> Text {
  match place.layer {
    :sub_pool(at) => " in {sub_pool_name(at)}"
    :sample(_) => if portion.dilutions.is_empty() { "" } else { " of its dilution" }
  }
}

// `places` has every sample in the pool, by its id.
data Tube { sub_pools: List<Layer> = [], places: Map<Int, Place> = Map() }

fn lay_out_tube(recipe: Recipe) -> Tube {
  pool_volume = F64(recipe.volume())
  var tube = Tube {}, liquid = Span {}
  for at, sub_pool in recipe.sub_pools {
    var span = liquid
    for it in sub_pool.portions {
      span = span.next(F64(it.volume) / F64(sub_pool.fold) / pool_volume)
      tube.places[it.sample.id] = Place { layer: :sub_pool(at), span }
    }

    liquid = liquid.next(F64(sub_pool.draw) / pool_volume)
    tube.sub_pools.push(layer_of(sub_pool, at, liquid))
  }

  for it in recipe.others {
    liquid = liquid.next(F64(it.volume) / pool_volume)
    tube.places[it.sample.id] = Place { layer: :sample(it.sample.id), span: liquid }
  }

  tube
}

fn layer_of(sub_pool: SubPool, at: Size, span: Span) -> Layer {
  (name, volume) = (sub_pool_name(at), tidy(sub_pool.draw))
  tip = "{name}: {volume}\u{a0}µL, with {sub_pool.portions.size.with_noun("sample")}"
  Layer { subject: :sub_pool(at), name, volume, tip, span }
}

// The sub-pools go round the hues the other way from the samples.
pub fn Subject.hue(self) -> Int {
  match self {
    :sample(id) => hue_of(id)
    :sub_pool(at) => hue_of(-1 - at)
  }
}

// Pointing at a sub-pool lights up all of its samples.
pub fn Band.is_lit_by(self, pointed: Subject?) -> Bool {
  pointed is some(subject) and (subject == :sample(@id) or subject == @place.layer)
}
