// Coming back to a report or a correction that hasn't been sent.
import test_tabs { BrowserTab, css }
import server/scenarios { TestClient, wait }
import ../share/report { report_of }
import ./account { joined }
import ./cases
import ./helpers { open_case }
import ./main { play }
import ./report_form { fill_in }

with scenarios, test_tabs

table Form   | button: Str {
  report     | "Send report"
  correction | "Save correction"
}

type Absence = reload | link_and_back

fn open_form(customer: TestClient, form: Form) -> BrowserTab {
  if form is :report { return customer.open_tab("/report") }
  customer.open_tab("/cases/{open_case(customer, "4 1 2 3", page_count: 4)}/correct")
}

fn leave_and_return(tab: BrowserTab, absence: Absence) {
  wait(3s)
  match absence {
    :reload => tab.reload()
    :link_and_back => {
      tab.click("My cases")
      tab.back()
    }
  }
}

test "a form comes back as it was left after an upside-down position is given another choice" {
  play(() => {
    (ann, form) = (joined("ann"), each(Form.report, Form.correction))
    tab = open_form(ann, form)
    fill_in(tab, "8", "8 1 7v 2v")
    tab.type("Back left", "Back cover")
    leave_and_return(tab, each(Absence.reload, Absence.link_and_back))
    expect tab.value("Printer model") == "Kiri L420" and tab.value("Pages in the document") == "8"
    expect tab.is_checked("On the right")
    expect tab.texts(css(".page")) == ["8", "1", "Back cover upside down", "2 upside down"]
    expect not tab.screen().contains("You had typed")
    tab.click(form.button)
    expect ann.send(Server.cases.mine()).map(it => it.report) == [report_of(8, :right, "8 1 Bv 2v")]
  })
}
