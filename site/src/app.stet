// The Imaging Device Connection Register. The rules are in rules/, the saved state is in
// store.stet, and each file in screens/ draws one address.
import calls { CallError }
import ./parts/layout { Layout }
import ./screens/checklist
import ./screens/checklist_index
import ./screens/device
import ./screens/inventory
import ./screens/overview
import ./screens/paths
import ./screens/problem_list

view NotFound(error: CallError) at else in Layout {
  <title>"Not found · Connection Register"</title>
  <div class="empty">
    <h1>{error.message}</h1>
    <a class="button" href="/">"Go to the overview"</a>
  </div>
}
