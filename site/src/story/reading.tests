// Helpers for the tests that read a story. They find its verses as a reader would, by their
// headings.
import ./narrator { Coinage, Span, Verse, plain_text }
import ./story { Story }

pub fn coinages(spans: [Span]) -> List<Coinage> {
  spans.filter_map(span => if span is :coinage(coinage) { some(coinage) } else { none })
}

pub fn told(verse: Verse) -> Text { verse.paragraphs.map(plain_text).join(" ") }

pub fn headings(verses: [Verse]) -> List<Text> { verses.map(verse => verse.heading) }

fn place_of(story: Story, heading: Str) -> Int {
  story.verses.find_where(verse => verse.heading == heading) else panic("no verse is {heading}")
}

pub fn verse_headed(story: Story, heading: Str) -> Verse { story.verses[place_of(story, heading)] }

pub fn verses_after(story: Story, heading: Str) -> List<Verse> {
  story.verses[place_of(story, heading) + 1..]
}

// One for each turn that has been told.
pub fn churnings_in(story: Story) -> List<Verse> {
  story.verses.filter(verse => verse.heading.ends_with(" churning"))
}

pub fn is_trouble(verse: Verse) -> Bool { verse.heading.starts_with("What troubled") }

// One for each grudge that has been told.
pub fn troubles_in(story: Story) -> List<Verse> { story.verses.filter(is_trouble) }
