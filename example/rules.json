{
  "same_spellings": [["", "'", "’"], [" and ", "&"], ["u", "o", "oo", "ou"], ["i", "ee"], ["m", "mm"], ["ه", "ة"]],
  "same_words": [["mohammed", "muhammad", "mohd"], ["international", "intl"]],
  "ignored_words": ["the", "al", "and", "company", "llc", "L.L.C.", "fze", "free zone", "ذ.م.م"],
  "compare": "words_in_any_order"
}
