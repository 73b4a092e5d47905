// The four parts of a trade, and the week on which to choose each one's hours.
import icons { Icon }
import ../../share/marks { Marks }
import ../../share/tower { Unit }
import ../../share/week { Hour }
import ../../src/neighbors { Neighbor }
import ./brush { Brush }
import ./sketch { Sketch }
import ./trade_summary { Part, PartIcon }
import ./week_picker { Stroke, WeekPicker, starts_run }

pub view TradePicker(sketch: Sketch, our_marks: Marks, neighbor: Neighbor, on.draw: Sketch) {
  var part = Part.our_quiet
  live offers = Sketch.of_offers(our_marks, neighbor.marks)
  live available = sketch.available(@part, @offers)
  live wanted = match @part {
    :our_quiet => our_marks.need_quiet
    :their_quiet => neighbor.marks.need_quiet
    :our_practice => our_marks.wishes
    :their_practice => neighbor.marks.wishes
  }

  fn paint(stroke: Stroke) {
    var changed = copy sketch
    changed.set(@part, stroke.hours, stroke.is_on)
    on.draw(changed)
  }

  <div class="brushes" role="group" aria-label="Part of the trade to choose">
    for choice in Part.all {
      <Brush
        label={choice.label}
        hint="{@offers.hours(choice).size.with_noun("hour", "hours")} on offer"
        hours={sketch.hours(choice)}
        aria-pressed={choice == @part}
        on.click={@part = choice}
      >
        <span class="swatch {choice.tone}"><PartIcon part={choice}/></span>
      </Brush>
    }
  </div>
  <div class="card stack canvas">
    <p class="muted">{guidance(@part, neighbor.unit, @offers.hours(@part), @wanted)}</p>
    <WeekPicker
      id="trade"
      label={@part.label}
      chosen={sketch.hours(@part)}
      available={@available}
      on.stroke={paint(value)}
    >
      view cell(hour) {
        <ChosenParts sketch={sketch} hour={hour}/>
        if @available.has(hour) and not sketch.hours(@part).has(hour) {
          <span class="fill offered {@part.tone}">
            if @wanted.has(hour) { <Icon name={icons.star}/> }
          </span>
        }
      }
    </WeekPicker>
  </div>
}

fn guidance(part: Part, unit: Unit, offered: Set<Hour>, wanted: Set<Hour>) -> Text {
  match (part, offered.is_empty()) {
    (:our_quiet | :our_practice, true) => "{unit} hasn't offered any hours like this."
    (_, true) => "You haven't offered any hours like this. You can add some in Our hours."
    (:our_quiet, _) =>
      "{unit} could keep quiet in the tinted hours. A star is one when you need it."
    (:their_quiet, _) =>
      "You could keep quiet in the tinted hours. A star is one when {unit} needs it."
    (:our_practice, _) if not wanted.is_empty() =>
      "{unit} wouldn't mind noise in the tinted hours. A star is one when you'd like to practice."
    (:their_practice, _) if not wanted.is_empty() => "You wouldn't mind noise in the tinted hours. A star is one when {unit} would like to practice."
    (:our_practice, _) => "{unit} wouldn't mind noise in the tinted hours."
    (:their_practice, _) => "You wouldn't mind noise in the tinted hours."
  }
}

view ChosenParts(sketch: Sketch, hour: Hour) {
  for part in Part.all if sketch.hours(part).has(hour) {
    <span class="fill {part.tone}">
      if starts_run(sketch.hours(part), hour) { <PartIcon part={part}/> }
    </span>
  }
}
