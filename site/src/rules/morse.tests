// The tree that Morse is learned from: a dot goes to the left, and a dash to the right.
const tree = "?ETIANMSURWDKGOHVF?L?PJBXCYZQ??54?3???2???????16???????7???8?90"

test "every code leads to its own symbol on the tree" {
  for symbol in "ABCDEFGHIJKLMNOPQRSTUVWXYZ0123456789".bytes {
    var place = 0
    for sign in code_of(symbol).bytes {
      place = 2 * place + (if sign == '.' { 1 } else { 2 })
    }

    expect tree[place] == symbol
  }
}
