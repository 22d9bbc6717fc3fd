// The text that the page saves. People's browsers hold it, and a page that's rolled back has to
// read it, so these copies of it mustn't be edited to suit the code.
import test_tabs { BrowserTab, open_tab }
import ./helpers {
  add_sitter, answer, count, holdings, name_shown, open_sitter, rename, saved_hall, start_again,
  take_props, tries, try_it,
}

with test_tabs

const hall_text = `{"shelf":{"changed":[["firm_cushion",{"count":0,"thickness":150,"sink":10}]]},`
  + `"sitters":{"first":{"name":"Ann","fitting":{"body":{"thigh":430,"shin":490,"knee_lift":140},`
  + `"injuries":[],"shelf":{"changed":[]},"kept":{"posture":"burmese","seat":["flat_cushion",`
  + `"soft_cushion"]},"trials":[{"setup":{"posture":"burmese","seat":["firm_cushion"]},`
  + `"heights":{"seat":135,"support":0},"answers":{"has_gap":false,"slumps":false,`
  + `"is_numb":false,"pain":"ache","places":["knee"],"hurts_elsewhere":false}},`
  + `{"setup":{"posture":"burmese","seat":["flat_cushion","soft_cushion"]},"heights":{"seat":156,`
  + `"support":0},"answers":{"has_gap":false,"slumps":false,"is_numb":false,"pain":"painless",`
  + `"places":[],"hurts_elsewhere":false}}],"unlisted":1,"drafts":[]},"turn":0},`
  + `"8074a2e2-2cb5-4ed6-bd34-e9f9c8d61e20":{"name":"Ben","fitting":{"body":{"thigh":430,`
  + `"shin":490,"knee_lift":140},"injuries":[],"shelf":{"changed":[]},"trials":[],"unlisted":0,`
  + `"drafts":[{"setup":{"posture":"burmese","seat":["firm_cushion"]},"shelf":{"changed":[["mat",`
  + `{"count":0,"thickness":60,"sink":40}],["flat_cushion",{"count":1,"thickness":60,"sink":25}],`
  + `["soft_cushion",{"count":0,"thickness":170,"sink":35}]]},"answers":{"pain":"sharp",`
  + `"places":["hip"],"hurts_elsewhere":false}}]},"turn":1},`
  + `"020cb5d4-e0c1-4381-a5a3-472f7220c8db":{"name":"Cy","fitting":{"body":{"thigh":430,`
  + `"shin":490,"knee_lift":140},"injuries":[],"shelf":{"changed":[]},"trials":[],"unlisted":0,`
  + `"drafts":[]},"turn":2}},"held":{"first":["flat_cushion","soft_cushion","mat"]},`
  + `"saved_at":"2027-03-01T09:00:00.000252Z"}`

const tab_text = `{"sitter":"020cb5d4-e0c1-4381-a5a3-472f7220c8db",`
  + `"unanswered":{"8074a2e2-2cb5-4ed6-bd34-e9f9c8d61e20":{"setup":{"posture":"burmese",`
  + `"seat":["firm_cushion"]},"shelf":{"changed":[["mat",{"count":0,"thickness":60,"sink":40}],`
  + `["flat_cushion",{"count":1,"thickness":60,"sink":25}],["soft_cushion",{"count":0,`
  + `"thickness":170,"sink":35}]]},"reports":0,"stage":"on_offer"},`
  + `"020cb5d4-e0c1-4381-a5a3-472f7220c8db":{"setup":{"posture":"burmese",`
  + `"seat":["firm_cushion"]},"shelf":{"changed":[["mat",{"count":0,"thickness":60,"sink":40}],`
  + `["flat_cushion",{"count":1,"thickness":60,"sink":25}],["soft_cushion",{"count":0,`
  + `"thickness":170,"sink":35}]]},"reports":0,"stage":"in_question"}}}`

// Leaves out the time of the save, and puts names in place of the ids, which are drawn at random.
fn comparable(text: Str?, tab: BrowserTab) -> Text {
  var plain: Text = (text else "").cut_text(`,"saved_at"`).0
  for id, sitter in saved_hall(tab).sitters { plain = plain.replace(id, sitter.name) }
  plain
}

fn open_saved_text(browser: Str) -> BrowserTab {
  tab = open_tab("/?step=sit", browser: browser)
  tab.store(:unsent, "hall", hall_text)
  tab.store(:tab, "sitter", tab_text)
  tab.reload()
  tab
}

test "the hall and the tab are saved as they always have been" {
  tab = open_tab("/?step=sit")
  rename(tab, "Ann")
  answer(tab, ["An ache", "Knee"])
  start_again(tab)
  answer(tab, [])
  take_props(tab)
  add_sitter(tab, "Ben")
  for choice in ["Sharp pain", "Hip"] { tab.click(choice) }
  add_sitter(tab, "Cy")
  count(open_tab("/"), "Firm round cushion", "0")
  earlier = open_saved_text("another")
  expect comparable(tab.stored(:unsent, "hall"), tab) == comparable(hall_text, earlier)
  expect comparable(tab.stored(:tab, "sitter"), tab) == comparable(tab_text, earlier)
}

test "that text opens with its question, ticked pain, tries, held props and old ache" {
  tab = open_saved_text("tab")
  expect name_shown(tab) == "Cy"
  expect try_it(tab) == ["Did you sit on this one?", "13.5 cm", "Firm round cushion"]
  open_sitter(tab, "Ben", "Try it")
  expect try_it(tab, [:heading, :height]) == ["Finish your answer first", "13.5 cm"]
  expect tab.is_checked("Sharp pain") and tab.is_checked("Hip")
  open_sitter(tab, "Ann", "Try it")
  expect tries(tab) == ["1. Burmese, 15.6 cm"]
  expect holdings(tab)
    == ["A flat cushion, the soft round cushion and the floor mat", "Nothing", "Nothing"]
  count(tab, "Firm round cushion", "1")
  start_again(tab)
  expect try_it(tab, [:title, :heading, :height])
    == ["Try 1 · Burmese", "Sit Burmese style", "15.6 cm"]

  // A slot sets aside any text that a save loses part of.
  expect tab.stored_keys(:unsent) == ["hall"]
}
