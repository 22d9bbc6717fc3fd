import ./helpers { setup, sit, trial }
import ./trials { Answers }

test "each kind of change is named by the one thing that differs" {
  from = setup(:burmese, [:blanket, :firm_cushion])
  propped = Setup { ..from, support: :block }
  expect change(from, setup(:burmese, [:blanket, :blanket, :firm_cushion]))
    == "Add a folded blanket to the seat"
  expect change(from, setup(:burmese, [:firm_cushion])) == "Take out the folded blanket"
  expect change(from, setup(:burmese, [:block, :firm_cushion]))
    == "Swap the folded blanket for a cork block"
  expect change(
    Setup { ..from, support: :blanket },
    setup(:burmese, [:firm_cushion], support: :blanket),
  ) == "Take out one folded blanket that you sit on"
  expect change(from, propped) == "Put a cork block under each knee"
  expect change(propped, Setup { ..from, support: :knee_cushion })
    == "Put a knee cushion under each knee instead"
  expect change(propped, from) == "Take away the support under each knee"
}

test "a summary names every prop" {
  expect summary(setup(:bench, [:low_bench, :blanket], support: :towel))
    == "Low bench + folded blanket, with a rolled towel under your ankles"
  expect summary(setup(:chair, [:chair], support: :block))
    == "Chair, with a cork block under each foot"
}

test "a verdict gives every complaint" {
  answers = Answers { has_gap: true, is_numb: true, pain: :ache, places: [:knee, :back] }
  expect verdict(trial(setup(:chair, [:chair]), answers))
    == "feet hovered, a foot went numb and an ache in the knee and lower back"
}

test "a change says which way the seat moves, and how far" {
  var fitting = Fitting()
  sit(edit fitting, setup(:burmese, [:firm_cushion]), Answers {})
  expect rise(setup(:burmese, [:soft_cushion]), fitting) == "You’ll sit 2.4 cm lower. "
  expect rise(setup(:burmese, [:block, :soft_cushion]), fitting) == "You’ll sit 5.1 cm higher. "
  expect rise(setup(:burmese, [:firm_cushion], support: :block), fitting) == ""
}
