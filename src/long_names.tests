// The longest names and models fit a window that's 1,280 wide. These run in Chromium.
import test_tabs { BrowserTab, css }
import server/scenarios { TestClient, anonymous, checkpoint, wait }
import ./account { mailed_code, signed_in }
import ./cases
import ./helpers {
  agent, correct_report, draft, escalate, file_of, hand_back, open_case, send_draft,
}
import ./main { play }
import ./page_helpers { columns_in_view, table_box }
import ./people
import ./people { id_of }
import ./reset
import ./roles { Role }
import ./state { UserName }

with scenarios, test_tabs

// `joined` makes the address from the name, which only works for a short one.
fn named(name: UserName, login: Str, role: Role) -> TestClient {
  since = checkpoint()
  signed_in("admin").send(Server.people.invite(name, "{login}@example.com", role))
  anonymous().send(Server.reset.set_password(mailed_code(login, since), "a-password"))
  signed_in(login)
}

test "a long model or name leaves all seven of the desk's columns in view" {
  play(() => {
    (name, printer) = each(
      ("ann", "KIRI_OFFICECOLOR_MFC_L9630CDN_SERIES_PCL6_NETWORK_COPY_00001"),
      ("桐".repeat(100), "Ｗ".repeat(60)),
    )
    _ = open_case(named(name, "ann", :customer), printer: printer)
    tab = agent("mika").open_tab("/desk")
    expect columns_in_view(tab) == 7
  })
}

// Whether anything that holds what people have typed spills out, or has to be scrolled sideways.
fn is_too_wide(tab: BrowserTab) -> Bool {
  tab.overflows_horizontally(css("html, .shell > header, hgroup, .card, {table_box}"))
}

// Gives the case the longest title, sheet and status that a row of the desk can have.
fn fill_row(number: Int, customer: TestClient, admin: TestClient) {
  correct_report(
    customer,
    number,
    sheet: "N Nv Fv 1999",
    page_count: 2000,
    binding: :right,
    numbering: "1/0/1",
  )
  escalate(admin, number)
  hand_back(admin, number)
  customer.send(Server.cases.write(number, file_of(customer, number).report.printer))
}

// Wide letters that can't be broken, ones that can, words, and pictures, which are wider still.
test "no name, address or model is too wide for any screen, and a case shows them in full" {
  set_time_limit(5m)
  play(() => {
    piece = each("W", "Ｗ", "WWW W", "🖨")
    (name, printer) =
      (piece.repeat(100 / piece.char_count()), piece.repeat(60 / piece.char_count()))
    (customer, admin) = (named(name, "w".repeat(64), :customer), named(name, "mika", :admin))
    (answered, withdrawn) =
      (open_case(customer, printer: printer), open_case(customer, printer: printer))
    draft(admin, answered)
    send_draft(admin, answered)
    draft(admin, answered)
    customer.send(Server.cases.write(answered, printer))
    escalate(admin, answered)
    hand_back(admin, answered)
    draft(admin, withdrawn)
    fill_row(withdrawn, customer, admin)
    wait(59m)

    (home, desk) = (customer.open_tab("/cases"), admin.open_tab("/desk"))
    expect not is_too_wide(home) and not is_too_wide(desk) and columns_in_view(desk) == 7
    desk.visit("/people")
    expect not is_too_wide(desk) and columns_in_view(desk) == 4
    for tab in [home, desk] {
      for number in [answered, withdrawn] {
        tab.visit("/cases/{number}")
        expect not is_too_wide(tab)
        expect tab.has_text(css("main > header"), "{name} · {printer}")
      }
    }

    admin.send(Server.people.set_disabled(id_of(admin, "w".repeat(64)), true))
    desk.visit("/desk?lane=everything")
    expect desk.count(css(".badge", text: "Account disabled")) == 2
    expect not is_too_wide(desk) and columns_in_view(desk) == 7
  })
}
