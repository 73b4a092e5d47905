// One of the choices of what a WeekPicker marks.
import ../../share/week { Hour, describe }

// `children` is its icon. `hint` stands in for the hours until some are chosen.
pub view Brush(label: Str, hint: Str, hours: Set<Hour>, children: view(), ...button) {
  <button type="button" class="plain brush" aria-label={label} ...>
    children()
    <b>{label}</b>
    <span class="count">{hours.size.with_noun("hour", "hours")}</span>
    <small>
      if hours.is_empty() { {hint} } else { {describe(hours).join("\n")} }
    </small>
  </button>
}
