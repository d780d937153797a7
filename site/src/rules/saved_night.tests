import ../testing/saves { save_of_texts }
import ./diary { Diary }

const tip = `{"x":1,"y":2}`
const strike = `{"insect":"fly","point":{"x":3,"y":4},"sector":"top","outcome":"caught"}`
const trace = `{"insect":"fly","sector":"top","outcome":"caught"}`

// The page never writes some of these, but a save may have been edited by hand.
test "a night is read just if its marks agree with what it holds, and is written back as it was" {
  (tips, strikes) = (each("", tip), each("", strike))
  (is_damaged, removed) = (each(false, true), each("", `"removed":[],`, "\"removed\":[{trace}],"))
  night = `{"twigs":{"tips":[`
    + tips
    + `]},"is_damaged":`
    + "{is_damaged}"
    + `,"rules":"`
    + each("original", "mending")
    + `",`
    + removed
    + `"strikes":[`
    + strikes
    + `]}`

  is_whole = not is_damaged and removed == ""
  can_be_read = is_whole or (strikes == "" and (removed == "" or (tips == "" and not is_damaged)))
  empty = `{"twigs":{"tips":[]},"is_damaged":false,"rules":"original","strikes":[]}`
  earlier = save_of_texts([night, empty], "dusk")
  expect json.try_decode<Diary>(earlier).map(it => json.encode(it))
    == if can_be_read { some(earlier) } else { none }

  tonight = save_of_texts([night], "dusk")
  expect json.try_decode<Diary>(tonight).map(it => json.encode(it))
    == if is_whole and strikes == "" { some(tonight) } else { none }
}
