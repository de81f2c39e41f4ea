// The Imaging Device Connection Register. The rules are in rules/, the saved state is in
// store.stet, and each file in screens/ draws one address.
import calls { CallError }
import ./parts/layout { Layout }
import ./parts/not_found { NotFound }
import ./screens/checklist
import ./screens/checklist_index
import ./screens/device
import ./screens/inventory
import ./screens/overview
import ./screens/paths
import ./screens/problem_list

view UnknownAddress(error: CallError) at else in Layout {
  <NotFound heading={error.message} link="Go to the overview" to="/"/>
}
