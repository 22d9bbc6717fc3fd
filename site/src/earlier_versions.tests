import json
import test_tabs { TabStorageArea, css, open_tab }
import ./helpers {
  answer, forget_the_only_sitter, go_to, holdings, name_shown, on_cushion, open_sitter, sharp_in,
  shelf_of, trial, tries, try_it,
}

with test_tabs

test "a fitting that an earlier version saved is carried on, until its sitter is forgotten" {
  hurt = json.fill(`{"shelf":?,"trials":?}`, shelf_of([:firm_cushion, :chair]), [
    trial(on_cushion, sharp_in(:knee)),
  ])
  tab = open_tab("/?step=sit")
  tab.store(each(TabStorageArea.unsent, :local), "fitting", hurt)
  tab.reload()
  answer(tab, ["It slumps"])
  tab.reload()
  expect tries(tab, [:verdict]) == ["Back slumped", "Sharp pain in the knee"]
  forget_the_only_sitter(tab)
  tab.visit("/?step=shelf")
  expect tab.count(css(".shelved:not(.is-gone)")) == 2
  tab.click("Next: try a seat")
  expect tries(tab, [:verdict]) == [] and tab.browser_messages().is_empty()
}

test "a fitting that was saved without drafts still opens" {
  tab = open_tab("/?step=sit")
  sat = `"setup":{"posture":"burmese","seat":["firm_cushion"]},"heights":{"seat":135,"support":0}`
  tab.store(:unsent, "fitting", `{"trials":[{` + sat + `,"answers":{"pain":"sharp","places":[]}}]}`)
  tab.reload()
  expect tries(tab, [:verdict]) == ["Sharp pain"]
    and try_it(tab, [:heading]) == ["Kneel on a bench"]
}

// The page saved this before it had a hall.
const earlier_fitting = `{"body":{"thigh":430,"shin":490,"knee_lift":140},"injuries":[],`
  + `"shelf":{"changed":[["flat_cushion",{"count":3,"thickness":60,"sink":25}]]},`
  + `"trials":[{"setup":{"posture":"burmese","seat":["firm_cushion"]},`
  + `"heights":{"seat":135,"support":0},"answers":{"has_gap":false,"slumps":false,`
  + `"is_numb":false,"pain":"ache","places":["knee"],"hurts_elsewhere":false}}],`
  + `"drafts":[{"setup":{"posture":"burmese","seat":["blanket","firm_cushion"]},`
  + `"shelf":{"changed":[["flat_cushion",{"count":3,"thickness":60,"sink":25}]]},`
  + `"answers":{"pain":"sharp","places":["hip"],"hurts_elsewhere":false}}]}`

test "a fitting from before there were halls is Sitter 1, and a new sitter erases none of it" {
  tab = open_tab("/")
  tab.store(:unsent, "fitting", earlier_fitting)
  tab.visit("/?step=shelf")
  expect name_shown(tab) == "Sitter 1" and tab.value("Count of Flat cushion") == "3"
  tab.click("New sitter")
  go_to(tab, "Try it")
  expect name_shown(tab) == "Sitter 2" and tab.is_checked("No pain")
  expect try_it(tab) == ["Sit Burmese style", "13.5 cm", "Firm round cushion"]
  tab.reload()
  open_sitter(tab, "Sitter 1", "Try it")
  expect try_it(tab, [:heading, :height]) == ["Finish your answer first", "16.3 cm"]
  expect tab.is_checked("Sharp pain") and tab.is_checked("Hip")
  expect tries(tab, [:verdict]) == ["An ache in the knee"]
  expect holdings(tab) == ["Nothing", "Nothing"]
}
