import ./worksheet { found, standings }

fn reply(title: Str, price: Amount, verdict: Verdict) -> Reply {
  Reply { repair_id: title, title, price, note: "", verdict }
}

// Half of the limit has gone on the chain, and the other two need a call.
fn after(limit: Amount, replies: List<Reply>) -> Worksheet {
  repairs: List<Repair> = [
    found("Chain", 50, progress: :started),
    found("Wheel", 90),
    found("Bell", 5),
  ]
  Call { replies, limit }.applied_to(Worksheet { limit: 100, repairs })
}

test "each kind of answer has its own outcome" {
  expect standings(after(100, [reply("Wheel", 90, :yes)])) == [:cleared, :agreed, :cleared]
  expect standings(after(100, [reply("Wheel", 90, :no)])) == [:cleared, :declined, :cleared]
  expect standings(after(999, [reply("Wheel", 90, :undecided)])) == [:cleared, :undecided, :queued]
  expect standings(after(100, [reply("Bell", 5, :no), reply("Wheel", 90, :yes)]))
    == [:cleared, :agreed, :declined]
}

test "a raised limit clears as far as it reaches" {
  expect standings(after(140, [])) == [:cleared, :cleared, :over_limit]
  expect standings(after(145, [])) == [:cleared, :cleared, :cleared]
}

test "a limit can come down only as far as the work that has begun" {
  expect after(50, []).limit == 50
  expect after(49.99, []) fails e
    and e.message == "Work worth $50.00 has already begun under the limit."
}

test "an answer to any other price is refused" {
  expect after(100, [reply("Wheel", each(89.99, 90.01), each(:yes, :no))]) fails e
    and e.message == "“Wheel” now costs $90.00. Ask the customer again."
}

test "an answer to any other name is refused" {
  expect after(100, [Reply { ..reply("Wheel", 90, each(:yes, :no)), title: "Rim" }]) fails e
    and e.message == "“Rim” is now “Wheel”. Ask the customer again."
}

test "an answer to any other words is refused" {
  expect after(100, [Reply { ..reply("Wheel", 90, each(Verdict.all)), note: "New" }]) fails e
    and e.message == "The words for “Wheel” have changed. Ask the customer again."
}

test "an answer is refused for work that has begun or gone, or that has two" {
  expect after(100, [reply("Chain", 50, :no)]) fails e and e.message.contains("already begun")
  expect after(100, [reply("Fork", 50, :no)]) fails e and e.message.contains("removed")
  expect after(100, [reply("Bell", 5, :no), reply("Bell", 5, :yes)]) fails e
    and e.message.contains("only one answer")
}

test "a repair that gets no reply keeps its answer, and a call with no replies is accepted" {
  repairs: List<Repair> = [
    found("Wheel", 90, each(:not_asked, :yes(90, ""), :yes(80, ""), :no, :undecided)),
    found("Bell", 5),
  ]
  sheet = Worksheet { limit: 10, repairs }
  expect Call { replies: [reply("Bell", 5, :no)], limit: 10 }.applied_to(sheet).repairs[0]
    == repairs[0]
  expect Call { replies: [], limit: 10 }.applied_to(sheet) == sheet
}
