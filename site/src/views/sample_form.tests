import test_tabs { css, open_tab, role }

with test_tabs

type Exit = reload | close | hide | add | touch_tab | touch_lane | touch_pin

test "whatever is being typed is kept for its own sample, however the field is left" {
  set_time_limit(120s)
  exit = each(Exit.all)
  var tab = open_tab("/")
  tab.click("Link all by tree rings")
  for field in ["Name", "Age, years BP", "Uncertainty, ± 1σ", "Rings from outside"] {
    tab.type(field, "2300")
    match exit {
      :reload => tab.reload()
      :close | :hide => {
        if exit == :close { tab.close() } else { tab.hide() }
        tab = open_tab("/")
      }
      :add => tab.click("Add a sample")
      :touch_tab => tab.tap(role(:tab, "C"))
      :touch_lane => tab.tap("Select sample C")
      :touch_pin => tab.tap("Ring of sample C")
    }

    tab.click("Select sample C")
    expect tab.value(field) != "2300"
    tab.click("Select sample A")
    expect tab.value(field) == "2300"
  }
}

test "a number that makes no sense isn't kept when the page is left" {
  tab = open_tab("/")
  tab.type("Uncertainty, ± 1σ", "5001")
  tab.reload()
  expect tab.texts(css(".center b")) == ["2290 ± 15 BP"]
}
