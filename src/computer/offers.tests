import ../den { Den, any_moods }
import ../gang { computer_names }

test "before an author types anything, the computers have offered their votes, and are ready" {
  var den = Den("ann crow jay magpie raven", any_moods())
  opening = den.receive("ann")
  for name in computer_names[..4] {
    expect opening.contains("\n{name} offers: {name} votes yes on ann's proposal if {name} gets ")
    expect opening.contains("Type sign {name} 1, or drop {name} 1.\n{name} is ready.\n")
  }

  // The offers stay open until she proposes.
  _ = den.send("ann", "ready")
  expect den.send("ann", "sign jay 1").starts_with("Signed (jay 1): ")
}

test "a computer bids for a person's yes, and for a no if its turn is next" {
  var den = Den("crow jay ann magpie raven", any_moods())
  opening = den.receive("ann")
  expect opening.contains(
    " unless crow's proposal passes; ann votes no on crow's proposal. Type sign jay 1"
  )
  expect den.send("ann", "sign crow 1")
    == "Signed (crow 1): ann votes yes on crow's proposal if ann gets opal and ann gets pearl.\n"
  expect den.send("ann", "ready").contains("\n  ann: opal, pearl (worth 11 to you)\n")
}
