import ./files { complaints, headings }

test "a review's month begins after the move-in, and at most 30 days after the move-out" {
  (moved_in, moved_out, is_good) = each(
    ("2024-03-30", "", true),
    ("2024-03-31", "", false),
    ("2023-01-01", "2024-03-01", true),
    ("2023-01-01", "2024-02-29", false),
  )
  text = "{headings}\nA1,5x5,Ames,{moved_in},{moved_out},89,2024-04,95"
  expect complaints(text).is_empty() == is_good
}

expect complaints("{headings}\nA1,5x5,Ames,2024-01-31,2024-02-01,89,,")
  == ["Line 2: The move-out isn't after the move-in. A 31st counts as the next 1st."]
