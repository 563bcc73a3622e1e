// Links that people have shared have to go on telling the same story, word for word.
import codec
import sha256
import ../rules/myth { myth_after }
import ./story { story_of }

// The digest is of the stories that the page told before there were grudges.
test "a myth with no offerings is told as it always was" {
  var stories = ""
  for seed in 0..40 {
    picks = List.filled_by(18, step => u8((seed + 1) * (step + 3) % 251))
    stories.add(story_of(myth_after(u32(seed), picks)).text())
  }

  expect codec.hex(sha256.sha256(stories))
    == "8d4158498c4779149f153d14c0cdf82b56fc2694a769a9aeffd311676b9fee20"
}
