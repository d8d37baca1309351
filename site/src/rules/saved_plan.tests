import ./helpers { Sketch, pass_on, plan_of }

test "a saved plan that paves a panel twice isn't read" {
  passes = [pass_on(:mill, :left, 10, 20), pass_on(:mill, :left, 21, 30)]
  saved = json.encode(SavedPlan(plan_of(passes)))
  expect json.try_decode<SavedPlan>(saved) is not none
  expect json.try_decode<SavedPlan>(saved.replace("21", "19")) is none
}

test "a plan is read back as it was saved, with nothing narrowed" (sketch: Sketch) {
  saved = json.decode<SavedPlan>(json.encode(SavedPlan(sketch.plan())))
  expect saved.open() == sketch.plan() and saved.narrowed_count() == 0
}

const old_save = `{"sequence":{"passes":[`
  + `{"lane":{"street":"depot","side":"left"},"from":9,"to":2,"width":15,"thickness":5,"wait":7},`
  + `{"lane":{"street":"mill","side":"right"},"from":1,"to":4,"width":16,"thickness":6,"wait":0},`
  + `{"lane":{"street":"birch","side":"left"},"from":0,"to":3,"width":13,"thickness":9,"wait":3}`
  + `]},"start":480,"delivery":90,"cooling":25,"protects_fire_station":false,`
  + `"protects_school":true,"dismissal":720,"dismissal_minutes":30}`

test "opening narrows each mat to its own street's limit, and keeps all else" {
  saved = json.decode<SavedPlan>(old_save)
  expect json.encode(SavedPlan(saved.open())) == old_save.replace("15", "14").replace("13", "12")
  expect saved.narrowed_count() == 2
}

test "a plan from before there was lunch has none, and only the offered hours are read" {
  expect json.decode<SavedPlan>(old_save).open().lunch_after is none
  read = [2, 3, 6, 7].map(hours => json.try_decode<SavedPlan>("\{\"lunch_after\":{hours}}"))
  expect read.map(saved => saved?.open().lunch_after) == [none, 3, 6, none]
}
