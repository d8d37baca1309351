import ./helpers { pass_on, plan_of }

test "a saved plan that paves a panel twice isn't read" {
  passes = [pass_on(:mill, :left, 10, 20), pass_on(:mill, :left, 21, 30)]
  saved = json.encode(SavedPlan(plan_of(passes)))
  expect json.try_decode<SavedPlan>(saved) is not none
  expect json.try_decode<SavedPlan>(saved.replace("21", "19")) is none
}
