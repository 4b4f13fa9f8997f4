// These need a layout, so they run in Chromium, in a window that's 1,280 wide.
import test_tabs { BrowserTab, css }
import server/scenarios { TestClient, anonymous, checkpoint }
import ../share/report { PrinterModel, Report, report_of }
import ./account { joined, mailed_code, signed_in }
import ./cases
import ./helpers { agent }
import ./main { play }
import ./people
import ./reset
import ./roles { Role }
import ./state { UserName }

with scenarios, test_tabs

// `joined` makes the address from the name, which only works for a short one.
fn named(name: UserName, login: Str, role: Role) -> TestClient {
  since = checkpoint()
  signed_in("admin").send(Server.people.invite(name, "{login}@example.com", role))
  anonymous().send(Server.reset.set_password(mailed_code(login, since), "a-password"))
  signed_in(login)
}

fn open_with_model(customer: TestClient, printer: PrinterModel) -> Int {
  customer.send(Server.cases.open(Report { ..report_of(8, :left, "8 1 7v 2v"), printer }))
}

// The box that a table scrolls in.
const table_box = ":has(> table)"

// How many of a table's columns can be seen whole without scrolling sideways.
fn columns_in_view(tab: BrowserTab) -> Int {
  shown = tab.bounding_box(css(table_box))
  tab.bounding_boxes(css("thead th")).count(box => box.x + box.width <= shown.x + shown.width)
}

test "a long model or name leaves all seven of the desk's columns in view" {
  play(() => {
    (name, printer) = each(
      ("ann", "KIRI_OFFICECOLOR_MFC_L9630CDN_SERIES_PCL6_NETWORK_COPY_00001"),
      ("桐".repeat(100), "Ｗ".repeat(60)),
    )
    _ = open_with_model(named(name, "ann", :customer), printer)
    tab = agent("mika").open_tab("/desk")
    expect columns_in_view(tab) == 7
  })
}
