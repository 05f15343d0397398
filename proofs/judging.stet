// A lemma for the loop in `judge`.

part of judging

proof fn appending_keeps_names(first: [Finding], second: [Finding]) {
  claim every name: Text {
    every category: Text {
      if rules.names(first, name, category) or rules.names(second, name, category) {
        rules.names(first + second, name, category)
      }
    }
  }
}
