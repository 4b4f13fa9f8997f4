import ./report { report_of }

test "the advice names the settings that are wrong for the binding that was wanted" {
  used = Settings { binding: :left, flip_edge: :long_edge, stacking: :center_on_top }
  expect changes(report_of(8, :right, "6 3 5v 4v"), used) == [:binding, :flip_edge, :stacking]
  expect changes(report_of(8, :left, "6 3 5v 4v"), used) == [:flip_edge, :stacking]
  expect changes(report_of(8, :left, "8 1 2 7"), printing.proper_settings(:left)).is_empty()
}

test "no change is advised that the booklet could do without" {
  for page_count in 1..=13 {
    report = report_of(page_count, each(Binding.left, Binding.right), "? 1 ? ?")
    for used in printing.combinations {
      for setting in changes(report, used) {
        var skipped = advised_settings(report, used)
        match setting {
          :binding => skipped.binding = used.binding
          :flip_edge => skipped.flip_edge = used.flip_edge
          :stacking => skipped.stacking = used.stacking
        }

        expect any place in 1..=page_count {
          printing.folded_page(page_count, skipped, report.binding, place)
            != printing.intended_page(page_count, place)
        }
      }
    }
  }
}

test "a sheet is only called right if its covers can be told apart" {
  expect is_surely_right(report_of(16, :left, "B F N N", "2/2/1"))
  expect not is_surely_right(report_of(16, :left, "N N N N", "2/2/1"))
}
