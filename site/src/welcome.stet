// What someone sees until they're part of a household, and how the household answers them.
import icons { Icon }
import widgets/dialog
import ../../src/residents { Me, Newcomer }
import ./layout { Field }

pub view Welcome(me: Me) {
  <div class="card stack welcome">
    <h1>"Welcome, {me.name}"</h1>
    if me.is_manager {
      <p>
        "You manage {me.tower_name}. Set it up, and assign residents to their units, in the office."
      </p>
      <a class="button primary" href="/office">"Go to the office"</a>
    }
    match (me.unit, me.standing) {
      (some(unit), some(:assigned)) => <p class="alert" role="status">
        "The office has assigned you to {unit}. Someone who already lives there now has to let you in."
      </p>
      (some(unit), _) => <p class="alert" role="status">
        "You've told the office that you live in {unit}. You'll meet your neighbors here once a manager confirms it."
      </p>
      else => <p>
        if me.is_manager {
          "If you live here too, say where."
        } else {
          "Which unit of {me.tower_name} do you live in? A manager will confirm it."
        }
      </p>
    }
    <form on.submit={await Server.residents.ask_for(form)}>
      <Field
        label={if me.unit is none { "Your unit" } else { "Is it another unit?" }}
        name="unit"
        inputmode="numeric"
        placeholder="Such as 1203"
        required
      />
      <button class.primary={me.unit is none and not me.is_manager}>"Tell the office"</button>
    </form>
  </div>
}

pub view Newcomers() {
  live waiting = Server.residents.newcomers()

  for person in @waiting else [] { <Knock person={person}/> }
}

view Knock(person: Newcomer) {
  <div class="card row knock">
    <Icon name={icons.door_open}/>
    <p>
      <b>"Does {person.name} ({person.email}) live with you? "</b>
      "The office has assigned them to your unit. If you let them in, they can see your agreements and answer for you."
    </p>
    <button
      aria-label="{person.name} doesn't live here"
      on.click={
        if await dialog.confirm("Turn {person.name} away?", accept: "Turn away") {
          await Server.residents.turn_away(person.id)
        }
      }
    >
      "No"
    </button>
    <button aria-label="Let {person.name} in" on.click={await Server.residents.let_in(person.id)}>
      "Yes, let them in"
    </button>
  </div>
}
