const family_json = """
  \{"role": "family", "ranked_nannies": ["n"], "ranked_families": ["b", "c"],
   "weekly_budget": 500.25, "hosting": "either", "pets": ["cat"],
   "children": [
     \{"age_months": 23, "hours": [\{"day": "monday", "from": "00:00", "to": "01:00"},
                                  \{"day": "monday", "from": "00:00", "to": "00:45"}]},
     \{"age_months": 24, "hours": [\{"day": "monday", "from": "00:30", "to": "01:15"}]}]}
  """

test "each child is counted once during their own hours, and is an infant until two" {
  :family(family) = json.decode<Submission>(family_json) else panic("it's a family's")
  expect [0, 2, 4, 5].map(slot => family.children_at(slot)) == [1, 2, 1, 0]
  expect [0, 2, 4, 5].map(slot => family.infants_at(slot)) == [1, 1, 0, 0]
}

test "a submission is refused if a value is out of range" {
  (good, bad) = each(
    (`"c"`, `"b"`),
    ("500.25", "-1"),
    ("500.25", "500.255"),
    ("23", "217"),
    (`"pets": ["cat"]`, `"avoids_pets": []`),
    (`"pets"`, `"companion_ages": {"min_months": 2, "max_months": 1}, "pets"`),
  )
  expect json.try_decode<Submission>(family_json.replace(good, bad)) is none
}

test "a submission reads back" (submission: Submission) {
  expect json.decode<Submission>(json.encode(submission)) == submission
}
