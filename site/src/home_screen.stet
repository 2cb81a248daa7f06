// The first screen, which depends on who has signed in.
import ../../src/account
import ./customer_list { CustomerList }
import ./layout { Shell }

view Home() at "/" in Shell {
  live me = await Server.account.me()

  <main class="flow">
    if @me.is_lab { <CustomerList/> }
  </main>
}
