// The first screen, which depends on who has signed in.
import ../../src/home
import ./customer_list { CustomerList }
import ./layout { Shell }
import ./worklist { InspectorHome }

view HomeScreen() at "/" in Shell {
  live contents = await Server.home.contents()

  <main class="flow">
    match @contents {
      :lab(customers) => <CustomerList listed={customers}/>
      :inspector(work) => <InspectorHome worklist={work}/>
    }
  </main>
}
