// The first screen.
import ../../src/residents
import ./layout { Shell }
import ./welcome { Newcomers, Welcome }

view HomeScreen() at "/" in Shell {
  live me = await Server.residents.me()

  if @me.standing == :settled and @me.unit is some(unit) {
    <h1>"Unit {unit}"</h1>
    <Newcomers/>
  } else {
    <Welcome me={@me}/>
  }
}
