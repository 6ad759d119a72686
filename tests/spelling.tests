// One person may sign in several ways, and mustn't get round the split of the lists by that.

import blindlabels { Plan, Study }

import ./helpers { random, signed, tea_plan, tea_study }

test "a judge gets no list by signing in capitals, or without accents" {
  var study = Study(Plan { ..tea_plan(), judges: ["Ayşe Yıldız", "Bo"] }, random)
  stamp = signed(each("AYŞE YILDIZ", "Ayse Yildiz"))
  expect study.take_filling_list(stamp) fails :judge_cannot_prepare(_)
  expect study.take_labeling_list(stamp) fails :judge_cannot_prepare(_)
  expect study.override_split("working alone", stamp) fails :judge_cannot_prepare(_)
}

test "a plan takes each Turkish i for one letter, but still tells accents and signs apart" {
  expect Study(Plan { ..tea_plan(), judges: ["Işık", "IŞIK"] }, random) fails :repeated_name("IŞIK")
  expect Study(Plan { ..tea_plan(), samples: ["İpek", "ipek"] }, random) fails :repeated_name(
    "ipek"
  )

  plan = Plan { samples: ["1.5%", "15%"], judges: ["Lê", "Lệ"], repeats: 1 }
  expect Study(plan, random).plan.judges == plan.judges
}

test "a helper who signs in two ways needs an override to have both lists" {
  (first, second) = each(
    ("Ali", "ALİ"),
    ("O'Neil", "O’Neil"),
    ("Νίκος", "ΝΙΚΟΣ"),
    ("山田 太郎", "山田太郎"),
    ("Ștefan", "Ştefan"),
    ("Anne-Marie", "Anne Marie"),
  )

  var study = tea_study()
  _ = study.take_filling_list(signed(first))
  expect study.take_labeling_list(signed(second)) fails :has_other_list(_)
  study.override_split("working alone", signed(first))
  _ = study.take_labeling_list(signed(second))
}

test "two helpers whose names are close need no override" {
  (first, second) = each(("Tech 1", "Tech 2"), ("राम", "रमा"), ("★", "☆"))
  var study = tea_study()
  _ = study.take_filling_list(signed(first))
  _ = study.take_labeling_list(signed(second))
}
