// Words the plan for a booked test.
import ../booking
import ../outlook { Outlook, Prospect }
import ../plan { Plan }
import ./labels { label }

pub fn plan_lines(planned: Plan) -> List<Text> {
  var lines: List<Text> = ["", "Test on {planned.test_day}: {headline_for(planned.prospect())}"]
  lines.append(planned.outlooks.map(each => outlook_line(each)))
  if planned.ready_until() is some(day) { lines.push("Ready until {day} without more lessons") }
  if planned.prospect() is :out_of_reach {
    lines.push(match planned.next_test {
      some(day) => "Next possible test: {day}"
      none => "Next possible test: none within {booking.max_days_ahead} days"
    })
  }

  lines
}

table headline_for(prospect: Prospect) -> Str {
  :lasts         => "EVIDENCE LASTS"
  :needs_lessons => "NEEDS LESSONS"
  :out_of_reach  => "OUT OF REACH"
}

fn outlook_line(ahead: Outlook) -> Text {
  status: Text = if ahead.met_until is some(day) { "met until {day}" } else { "not met" }
  "  {label(ahead.requirement)}: {status}; {advice(ahead)}"
}

fn advice(ahead: Outlook) -> Text {
  usable = ahead.usable
  match ahead.prospect() {
    :lasts => "lasts"
    :needs_lessons => {
      span = "from {usable[0]} to {usable[usable.size - 1]}"
      "show alone on {ahead.missing} of {usable.size.with_noun("lesson day")} {span}"
    }
    :out_of_reach => {
      needed = ahead.missing.with_noun("more day")
      "needs {needed} but has {usable.size.with_noun("usable lesson day")}"
    }
  }
}
