// The first screen.
import ../../src/residents
import ./layout { Field, Shell }

view HomeScreen() at "/" in Shell {
  live me = await Server.residents.me()

  <h1>"Welcome, {@me.name}"</h1>
  if @me.unit is some(unit) { <p>"You've told the office that you live in {unit}."</p> }
  <form class="card" on.submit={await Server.residents.ask_for(form)}>
    <Field label="Your unit" name="unit" inputmode="numeric" placeholder="1203" required/>
    <button class="primary">"Tell the office"</button>
  </form>
}
