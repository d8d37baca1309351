import ../rules/network { is_at_a_mouth }

// The proofs take it as given which panels an address's driveways open onto.
test "every driveway leads from a curb to its own building" {
  for i, address in addresses {
    expect address.driveways.size == if address.building == :home { 1 } else { 2 }
    for place in address.driveways {
      expect not is_at_a_mouth(panels[place])
      expect address_at(mouth_of(place).ahead(50.0).point()) == i
    }
  }
}
