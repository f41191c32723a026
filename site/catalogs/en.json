{
  "text: This changed to “{text}” while you were editing.": "While you were editing, this changed to “{text}”."
}
