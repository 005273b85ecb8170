// Helpers for the page tests.
import json
import test_tabs { BrowserTab, css, open_blank_tab }
import ./rules/fixtures { plan_of, roof }
import ./rules/kit { Sling }
import ./rules/plan { Plan }

pub fn open_with(plan: Plan) -> BrowserTab {
  tab = open_blank_tab()
  tab.visit("/")
  tab.store(:local, "plan", json.encode(plan))
  tab
}

pub fn saved_plan(tab: BrowserTab) -> Plan {
  json.try_decode<Plan>(tab.stored(:local, "plan") else "") else panic("no plan is saved")
}

// The slings that the list shows, from the ground up.
pub fn slings(tab: BrowserTab) -> List<Text> {
  tab.texts(css(".slings [aria-pressed=true]")).reversed()
}

// A flat roof with a sharp lip. One bolt is on the wall under it, 3 m up, and the other is 2 m
// above the lip. Both have 18 cm slings, and the only spare is 120 cm.
pub fn sharp_roof() -> Plan {
  var plan = plan_of(roof, [(750, :cm18), (2500, :cm18)], belay_x: 2500)
  plan.set_sharp(2, true) catch _ { panic("refused") }
  for i, count in [2, 0, 0, 1, 0] {
    plan.set_kit_count(Sling.all[i], count) catch _ { panic("refused") }
  }

  plan
}
