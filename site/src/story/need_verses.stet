// The verses in which the people meet their needs.
import ../rules/myth { Myth }
import ../rules/needs { Craft, Need }
import ../rules/sea { Sea }
import ./customs
import ./narrator { Narrator, Verse }
import ./script

// Tells of the people's waking and of their first `need_count` needs, and ends the tale if all are
// met.
pub fn need_verses(narrator: Narrator, myth: Myth, need_count: Int) -> List<Verse> {
  var verses: List<Verse> = [
    Verse { heading: "The people", paragraphs: [narrator.tell(script.waking)] },
  ]
  for craft in Craft.all {
    needs = Need.all.filter(need => need.craft == craft and Int(need) < need_count)
    if needs.is_empty() { break }
    paragraphs = needs.map(need => narrator.tell(need_line(myth, need)))
    verses.push(Verse { heading: customs.heading(craft), paragraphs })
  }

  if myth.are_needs_met() { verses.push(epilogue(narrator, myth.sea)) }
  verses
}

fn need_line(myth: Myth, need: Need) -> Text {
  claim before customs.custom(told, thing) { told == need and myth.used.get(Int(need)) == thing }

  used = myth.used_for(need) else return customs.wanting(need)
  "{customs.wanting(need)} {customs.retort(myth.sea, need, used)} {customs.custom(need, used)}"
}

fn epilogue(narrator: Narrator, sea: Sea) -> Verse {
  last_line = if sea.has(:birds) {
    script.last_line_with_birds
  } else {
    script.last_line_without_birds
  }

  Verse {
    heading: "Ever since",
    paragraphs: [narrator.tell(script.farewell), narrator.tell(last_line)],
  }
}
