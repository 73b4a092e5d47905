// How the four marks look and read, wherever they're shown.
import icons { Icon }
import ../../share/marks { Mark, Marks }
import ../../share/week { Hour }
import ./week_picker { starts_run }

pub data MarkStyle { label: Literal, hint: Literal, tone: Literal }

pub fn style_of(mark: Mark) -> MarkStyle {
  match mark {
    :need_quiet => MarkStyle {
      label: "We need quiet",
      hint: "Sleeping in, a baby's nap, studying",
      tone: "tone-quiet",
    }
    :can_keep_quiet => MarkStyle {
      label: "We could keep quiet",
      hint: "No running, instruments or laundry",
      tone: "tone-hush",
    }
    :noise_is_fine => MarkStyle {
      label: "Noise is fine",
      hint: "You're out, or just wouldn't mind",
      tone: "tone-practice",
    }
    :wish => MarkStyle {
      label: "We'd like to practice",
      hint: "Any hours from 09:00 to 21:00",
      tone: "tone-wish",
    }
  }
}

view Symbol(mark: Mark) {
  match mark {
    :need_quiet => <Icon name={icons.moon}/>
    :can_keep_quiet => <Icon name={icons.feather}/>
    :noise_is_fine => <Icon name={icons.music}/>
    :wish => <Icon name={icons.piano}/>
  }
}

pub view MarkIcon(mark: Mark) {
  <span class="swatch {style_of(mark).tone}"><Symbol mark={mark}/></span>
}

// An hour that has two marks is split between them.
pub view MarkedHour(marks: Marks, hour: Hour) {
  for mark in Mark.all {
    hours = marks.hours(mark)
    if hours.has(hour) {
      <span class="fill {style_of(mark).tone}">
        if starts_run(hours, hour) { <Symbol mark={mark}/> }
      </span>
    }
  }
}
