import ./samples { draft_of, ghalib, table_of }

fn with_gaps(lines: [Text], places: [Int]) -> Draft {
  var poem = draft_of(lines)
  for place in places { _ = poem.withdraw(place) }
  poem
}

test "a poem of whole couplets is accepted" {
  count = each(2, 4, 6)
  poem = finish(draft_of(ghalib[..count]))
  expect poem.lines() == ghalib[..count]
  expect poem.meters.map(meter => meter.name) == ["khafif"]
  expect poem.scheme == Scheme { rhyme: "aa", refrain: ["kyaa", "hai"] }
}

test "a poem with half a couplet, or no opening, is told which line is missing" {
  count = each(0, 1, 3, 5)
  expect finish(draft_of(ghalib[..count])) fails MissingLine { place } and place == count

  gap = each(0..6)
  expect finish(with_gaps(ghalib, [gap])) fails MissingLine { place } and place == gap
  expect finish(with_gaps(ghalib, [0, 1])) fails MissingLine { place: 0 }
  expect finish(with_gaps(ghalib, [3, 4])) fails MissingLine { place: 3 }
}

test "a couplet that's withdrawn whole is left out" {
  expect finish(with_gaps(ghalib, [2, 3])).lines() == ghalib[..2] + ghalib[4..]
  expect finish(with_gaps(ghalib[..5], [4])).lines() == ghalib[..4]
}

test "the table in meters.txt accepts well-known openings, each in its own meter" {
  (first, second, expected) = each(
    (
      "ha-zaa=ron~ khvaa=hi-shen~ ai=sii~ ki- har= khvaa=hish= pe- dam= nik=le~",
      "ba-hut= nik=le~ mi-re~ ar=maa=n- le=kin= phir= bhii~ kam= nik=le~",
      "hazaj-salim: -am nikle",
    ),
    (
      "baa=zii=cha~ e~ at=faa=l- hai~ dun=yaa= mi-re~ aa=ge~",
      "ho=taa= hai~ sha-b o~ ro=z- ta-maa=shaa= mi-re~ aa=ge~",
      "hazaj-akhrab-makfuf: -aa mire aage",
    ),
    (
      "naq=sh- far=yaa=dii~ hai~ kis= kii~ sho=khi- e~ tah=rii=r- kaa~",
      "kaa=gha-zii~ hai~ pai=ra-han= har= pai=ka-r e~ tas=vii=r- kaa~",
      "ramal-mahzuf: -iir kaa",
    ),
    (
      "ye~ na- thii~ ha-maa=rii~ qis=mat= ki- vi-saa=l e~ yaa=r- ho=taa~",
      "a-ga-r au=r- jii=te~ rah=te~ ya-hii~ in=ti-zaa=r- ho=taa~",
      "ramal-mashkul: -aar hotaa",
    ),
    (
      "mud=dat= hu-ii~ hai~ yaa=r- ko~ mih=maan= ki-ye~ hu-e~",
      "jo=sh e~ qa-dah= se~ baz=m- cha-raa=ghaan= ki-ye~ hu-e~",
      "muzari-makfuf: -aan kiye hue",
    ),
    (
      "ul=Tii~ ho~ ga-iin~ sab= tad=bii=ren~ kuchh= na- da-vaa= ne~ kaa=m- ki-yaa~",
      "de=khaa~ is= bii=maa=ri- e~ dil= ne~ aa=khir= kaa=m- ta-maa=m- ki-yaa~",
      "hindi: -aam kiyaa",
    ),
  )
  Ghazal { meters, scheme, .. } = finish(draft_of([first, second]))
  names = meters.map(meter => meter.name).join(" ")
  expect "{names}: -{scheme.rhyme} {scheme.refrain.join(" ")}" == expected
}

test "a repeat has the same words, spelled and divided alike, in the same lines and order" {
  (first, second, is_repeat) = each(
    ("di~l~ huaa~", "shab=  dav=aa=", true),
    ("shab~ da~vaa~", "dil~ hu~aa~", false),
    ("hu~aa~ dil~", "shab~ da~vaa~", false),
    ("dil~hu~aa~", "shab~ da~vaa~", false),
    ("Dil~ hu~aa~", "shab~ da~vaa~", false),
    ("dil~ hu~'aa~", "shab~ da~vaa~", false),
  )
  poem = draft_of(["dil~ hu~aa~", "shab~ da~vaa~", first, second], table_of("a = = ="))
  if is_repeat {
    expect finish(poem) fails Repeat { later: 1, earlier: 0 }
  } else {
    expect finish(poem).couplets.size == 2
  }
}
