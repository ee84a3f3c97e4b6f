// The plan that's being worked on, which is saved in the browser, and what follows from it.
import storage
import ../example
import ../rules/forecast { forecast }
import ../rules/plan { Plan }
import ../rules/recipe { Recipe }

live store = storage.slot("plan", example.plan())

pub live plan: Plan = @store.value
pub live recipe = Recipe.of(@plan)
pub live forecasts = forecast(@recipe, @plan.run)
