import ./sample { bound_as, number, photo }

// Every table of three leaves, each of which is 1, 2 or unnumbered in each of two numberings.
fn small_books() -> List<Concordance> {
  leaves = ["", "1", "2"].flat_map(catalog => ["", "1", "2"].map(pencil => "{catalog}/{pencil}"))
  leaves.flat_map(a => leaves.flat_map(b => leaves.map(c => bound_as("{a} {b} {c}"))))
}

fn questions_about(book: Concordance) -> List<Question> {
  var asked = List<Question>()
  numberings: List<Numbering?> = ["catalog", "pencil", none]
  for numbering in numberings {
    for cited in ["1", "2"] {
      asked.push(about_number(book, Citation { numbering, number: number(cited) }))
    }

    for label in ["1r", "1v", "2r", "1v-1r", "1v-2r"] {
      asked.push(about_image(book, Image { ..photo(label), numbering }))
    }
  }

  asked
}

test "two questions share a basis only if they cite the same thing and offer the same leaves" {
  var first_with = Map<Text, Question>()
  for book in small_books() {
    for question in questions_about(book) {
      first = first_with.get_or_insert(question.basis(), question)
      expect first.numbering == question.numbering and first.cited == question.cited
      expect first.candidates == question.candidates and first.reason == question.reason
    }
  }
}

test "a basis doesn't depend on the order in which a leaf's numbers were entered" {
  (catalog, pencil) = (number("1"), number("2"))
  one_way: Numbers = Map.of_pairs([("catalog", catalog), ("pencil", pencil)])
  other_way: Numbers = Map.of_pairs([("pencil", pencil), ("catalog", catalog)])
  bases = [one_way, other_way].map(numbers => {
    about_image(Concordance([numbers, numbers]), photo("2v-2r")).basis()
  })

  expect bases[0] == bases[1]
}
