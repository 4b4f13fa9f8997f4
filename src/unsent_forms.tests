// Coming back to a report or a correction that hasn't been sent.
import test_tabs { BrowserTab, css, open_tab }
import server/scenarios { TestClient, wait }
import ../share/report { Binding, Position, Report, report_of }
import ./account { joined, sign_in_by_form }
import ./cases
import ./helpers { agent, correct_report, file_of, open_case }
import ./main { play }
import ./page_helpers { fill_in }

with scenarios, test_tabs

table Form   | button: Str {
  report     | "Send report"
  correction | "Save correction"
}

type Absence = reload | link_and_back

fn open_form(customer: TestClient, form: Form) -> BrowserTab {
  if form is :report { return customer.open_tab("/report") }
  customer.open_tab("/cases/{open_case(customer, "4 1 2 3", page_count: 4)}/correct")
}

fn leave_and_return(tab: BrowserTab, absence: Absence) {
  wait(3s)
  match absence {
    :reload => tab.reload()
    :link_and_back => {
      tab.click("My cases")
      tab.back()
    }
  }
}

test "each choice and its way up are still there after a reload" {
  play(() => {
    tab = joined("ann").open_tab("/report")
    fill_in(tab, "16", "F Bv Nv 2v")
    wait(5s)
    tab.reload()
    expect tab.texts(css(".page"))
      == ["Front cover", "Back cover upside down", "No number upside down", "2 upside down"]
  })
}

test "a form comes back as it was left after an upside-down position is given another choice" {
  play(() => {
    (ann, form) = (joined("ann"), each(Form.report, Form.correction))
    tab = open_form(ann, form)
    fill_in(tab, "8", "8 1 7v 2v", binding: :right)
    tab.type("Back left", "Back cover")
    leave_and_return(tab, each(Absence.reload, Absence.link_and_back))
    expect tab.value("Printer model") == "Kiri L420" and tab.value("Pages in the document") == "8"
    expect tab.is_checked("On the right")
    expect tab.texts(css(".page")) == ["8", "1", "Back cover upside down", "2 upside down"]
    expect not tab.screen().contains("You had typed")
    tab.click(form.button)
    expect ann.send(Server.cases.mine()).map(it => it.report) == [report_of(8, :right, "8 1 Bv 2v")]
  })
}

test "what has been sent or canceled doesn't come back" {
  play(() => {
    ann = joined("ann")
    tab = open_form(ann, :report)
    untouched = entries(tab)
    fill_in(tab, "8", "8 1 7v 2v")
    tab.click("Send report")
    tab.click("New report")
    expect entries(tab) == untouched

    tab.visit("/cases/1001/correct")
    saved = entries(tab)
    tab.type("Back left", "Back cover")
    wait(3s)
    tab.click("Cancel")
    tab.click("Correct the report")
    expect entries(tab) == saved and not tab.screen().contains("You typed this earlier")
  })
}

test "a form waits through a sign-out for its own account alone, until it's discarded" {
  play(() => {
    (_, _, tab) = (joined("ann"), joined("eve"), open_tab("/report"))
    sign_in_by_form(tab, "ann", "a-password")
    untouched = entries(tab)
    fill_in(tab, "8", "8 1 7v 2v")
    typed = entries(tab)
    wait(3s)
    for (name, expected) in [("eve", copy untouched), ("ann", typed)] {
      tab.click("Sign out")
      sign_in_by_form(tab, name, "a-password")
      tab.click("New report")
      expect entries(tab) == expected
      expect tab.screen().contains("You typed this earlier") == (name == "ann")
    }

    tab.click("Discard")
    expect entries(tab) == untouched
    tab.reload()
    expect entries(tab) == untouched and not tab.screen().contains("You typed this earlier")
  })
}

test "a correction comes back on its own case, beside what was saved meanwhile" {
  play(() => {
    ann = joined("ann")
    (number, other) = (open_case(ann), open_case(ann))
    tab = ann.open_tab("/cases/{number}/correct")
    tab.type("Back left", "Back cover")
    wait(3s)
    tab.visit("/cases/{other}/correct")
    expect tab.value("Back left page") == "7"

    correct_report(ann, number, printer: "Kiri L-420")
    tab.visit("/cases/{number}/correct")
    expect tab.value("Printer model") == "Kiri L-420" and tab.value("Back left") == "back_cover"
    tab.click("Save correction")
    expect file_of(ann, number).report
      == Report { ..report_of(8, :left, "8 1 Bv 2v"), printer: "Kiri L-420" }
  })
}

test "a correction that comes back asks which to keep if the same position was saved meanwhile" {
  play(() => {
    ann = joined("ann")
    number = open_case(ann)
    tab = agent("mika").open_tab("/cases/{number}/correct")
    tab.type("Back left page", "5")
    wait(3s)
    tab.click("Desk")
    correct_report(ann, number, sheet: "8 1 6v 2v")
    tab.back()
    tab.click("Save correction")
    expect file_of(ann, number).report == report_of(8, :left, "8 1 6v 2v")
    expect tab.is_visible("Keep mine") and tab.is_visible("Use theirs")

    tab.click("Keep mine")
    tab.click("Save correction")
    expect tab.texts(css(".conversation .detail"))
      == ["Back left: 7 upside down → 6 upside down", "Back left: 6 upside down → 5 upside down"]
  })
}

test "a report whose reply was lost isn't made again after a reload" {
  play(() => {
    ann = joined("ann")
    tab = open_form(ann, :report)
    fill_in(tab, "8", "8 1 7v 2v")
    tab.set_network(:lost_reply(1))
    tab.click("Send report")
    tab.reload()
    wait(45s)
    expect ann.send(Server.cases.mine()).size == 1 and tab.value("Printer model") == ""
  })
}

table Choice  | label: Str {
  page        | "Page number"
  front_cover | "Front cover"
  back_cover  | "Back cover"
  no_number   | "No number"
  blank       | "Blank"
  unknown     | "Can't tell"
}

table Typed | text: Str {
  nothing   | ""
  small     | "2"
  too_large | "2001"
  word      | "桐"
}

const text_fields: List<Text> = [
  "Printer model",
  "Pages in the document",
  "Unnumbered at the start",
  "Unnumbered at the end",
  "First number printed",
  "Front left page",
  "Front right page",
  "Back left page",
  "Back right page",
]

type FieldIndex = Int where 0 <= it < 9

type Step =
  | type_in(FieldIndex, Typed)
  | bind(Binding)
  | choose(Position, Choice)
  | turn(Position)
  | leave(Absence)

type Steps = List<Step> where it.size <= 15

fn is_drawn(tab: BrowserTab, label: Str) -> Bool {
  tab.count(css("[aria-label='{label}']")) == 1 or tab.count(css("label", text: label)) == 1
}

// It's none if the position's choice has no way up.
fn is_upside_down(tab: BrowserTab, position: Position) -> Bool? {
  box: Text = "{position.label} is upside down"
  if is_drawn(tab, box) { tab.is_checked(box) } else { none }
}

fn take_step(tab: BrowserTab, step: Step) {
  match step {
    :type_in(i, typed) => if is_drawn(tab, text_fields[i]) { tab.type(text_fields[i], typed.text) }
    :bind(binding) => tab.click("On the {binding.name}")
    :choose(position, choice) => {
      was = is_upside_down(tab, position)
      tab.type(position.label, choice.label)
      if was is not none and choice is not (:blank | :unknown) {
        expect is_upside_down(tab, position) == was
      }
    }
    :turn(position) => if is_upside_down(tab, position) is not none {
      tab.click("{position.label} is upside down")
    }
    :leave(absence) => leave_and_return(tab, absence)
  }
}

// All that the form's fields hold.
fn entries(tab: BrowserTab) -> List<Text> {
  typed =
    text_fields.filter(label => is_drawn(tab, label)).map(label => "{label}: {tab.value(label)}")
  bindings = Binding.all.map(binding => "{tab.is_checked("On the {binding.name}")}")
  choices = Position.all.map(
    position => "{tab.value(position.label)} {is_upside_down(tab, position) == true}"
  )
  typed + bindings + choices
}

// Bo takes the same steps as Ann, but never leaves.
fn play_steps(form: Form, steps: [Step]) {
  play(() => {
    (anns, bos) = (open_form(joined("ann"), form), open_form(joined("bo"), form))
    expect entries(anns).size == 15
    for step in steps {
      take_step(anns, step)
      if step is :leave(_) {
        expect entries(anns) == entries(bos) and not anns.screen().contains("You had typed")
      } else {
        take_step(bos, step)
      }
    }
  })
}

test "leaving and coming back makes no difference to a form" (
  form: Form,
  steps: Steps,
  last: Absence,
) {
  set_time_limit(5m)
  play_steps(form, steps + [Step.leave(last)])
}

// Generated steps seldom change the choice of a position that they've turned.
test "nor does it between the choices of an upside-down position" {
  set_time_limit(5m)
  away = Step.leave(each(Absence.reload, Absence.link_and_back))
  var steps: List<Step> = [:type_in(0, :word), :turn(:back_left)]
  for choice in Choice.all.reversed() + Choice.all {
    steps.extend([:choose(:back_left, choice), away, :turn(:back_left), away])
  }

  play_steps(each(Form.report, Form.correction), steps)
}
