// Where each sample and each sub-pool is in the drawing of the pool, and what its tip says.
import ../rules/forecast { Forecast }
import ../rules/portion { Portion }
import ../rules/recipe { Recipe }
import ../rules/sub_pools { SubPool }
import ../text/tube_names { sub_pool_name }
import ./format { hue_of, percent, tidy }

// What a piece of the drawing stands for: a sample, by its id, or a sub-pool, by its position.
pub type Subject = sample(Int) | sub_pool(Size)

// Both are percentages of the drawing's width.
pub data Span { start: F64 = 0.0, width: F64 = 0.0 }

pub fn Span.end(self) -> F64 { @start + @width }

fn Span.next(self, fraction: F64) -> Span { Span { start: @end(), width: 100.0 * fraction } }

// What one step puts in the tube. Only a sub-pool's layer has a name.
pub data Layer { key subject: Subject, name: Text = "", volume: Text, tip: Text, span: Span }

// Where a sample is in the tube: the layer that it's in, and its part of that.
pub data Place { layer: Subject, span: Span }

// A sample's reads, and its place in the tube.
pub data Band { key id: Int, name: Text, share: Text, tip: Text, reads: Span, place: Place }

pub data Drawing { bands: List<Band>, layers: List<Layer> }

// The reads are in the table's order. The tube's layers are in the bench sheet's, so the sub-pools
// come first, and each other sample's layer follows the last.
pub fn drawing_of(recipe: Recipe, forecasts: [Forecast]) -> Drawing {
  pool_volume = F64(recipe.volume())
  (sub_pool_layers, places) = lay_out_sub_pools(recipe.sub_pools, pool_volume)
  var drawing = Drawing { bands: [], layers: sub_pool_layers }, reads = Span {}
  for at, portion in recipe.portions {
    (id, name) = (portion.sample.id, portion.sample.name)
    place = places.get(id) else Place {
      layer: :sample(id),
      span: top_of(drawing.layers).next(F64(portion.volume) / pool_volume),
    }

    (share, volume) = (percent(forecasts[at].share()), tidy(portion.volume))
    tip = tip_of(portion, share, volume, place)
    reads = reads.next(forecasts[at].share())
    drawing.bands.push(Band { id, name, share, tip, reads, place })
    if place.layer is :sample(_) {
      drawing.layers.push(Layer { subject: place.layer, volume, tip, span: place.span })
    }
  }

  drawing
}

fn top_of(layers: [Layer]) -> Span { layers.last()?.span else Span {} }

// Gives their layers, and the place of each sample that's in one, by its id.
fn lay_out_sub_pools(sub_pools: [SubPool], pool_volume: F64) -> (List<Layer>, Map<Int, Place>) {
  var layers = List<Layer>(), places = Map<Int, Place>()
  for at, sub_pool in sub_pools {
    var span = top_of(layers)
    for it in sub_pool.portions {
      span = span.next(F64(it.volume) / F64(sub_pool.fold) / pool_volume)
      places[it.sample.id] = Place { layer: :sub_pool(at), span }
    }

    layers.push(layer_of(sub_pool, at, top_of(layers).next(F64(sub_pool.draw) / pool_volume)))
  }

  (layers, places)
}

fn layer_of(sub_pool: SubPool, at: Size, span: Span) -> Layer {
  (name, volume) = (sub_pool_name(at), tidy(sub_pool.draw))
  tip = "{name}: {volume}\u{a0}µL, with {sub_pool.portions.size.with_noun("sample")}"
  Layer { subject: :sub_pool(at), name, volume, tip, span }
}

fn tip_of(portion: Portion, share: Str, volume: Str, place: Place) -> Text {
  route = match place.layer {
    :sub_pool(at) => " in {sub_pool_name(at)}"
    :sample(_) => if portion.dilutions.is_empty() { "" } else { " of its dilution" }
  }

  "{portion.sample.name}: {share} of the reads, from {volume}\u{a0}µL{route}"
}

// The sub-pools go round the hues the other way from the samples.
pub fn Subject.hue(self) -> Int {
  match self {
    :sample(id) => hue_of(id)
    :sub_pool(at) => hue_of(-1 - at)
  }
}

// Pointing at a sub-pool lights up all of its samples.
pub fn Band.is_lit_by(self, pointed: Subject?) -> Bool {
  match pointed {
    some(:sample(id)) => id == @id
    some(:sub_pool(at)) => @place.layer is :sub_pool(own) and own == at
    none => false
  }
}
