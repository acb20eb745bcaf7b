import ./samples { ghalib }

fn learned(first: Str, second: Str) -> Text {
  scheme = learn(verse.parse(first), verse.parse(second)) else return "no rhyme"
  "{scheme.rhyme}/{scheme.refrain.join(" ")}"
}

test "an opening couplet sets the rhyme and the refrain" {
  expect learned(ghalib[0], ghalib[1]) == "aa/kyaa hai"
  expect learned("vi-saa=l e~ yaa=r- ho=taa=", "in=ti-zaa=r- ho=taa=") == "aar/hotaa"
  expect learned("bhar= na- aa=e~ kyuun=", "sa-taa=e~ kyuun=") == "aae/kyuun"
}

test "a poem needn't have a refrain" {
  expect learned("ye~ ka-haa=nii=", "vo~ ja-vaa=nii=") == "aanii/"
}

test "the rhyme is all that the words share, from a vowel on" {
  expect learned("ha-vaa= hai=", "da-vaa= hai=") == "avaa/hai"
  expect learned("ji-gar= hai=", "ma-gar= hai=") == "ar/hai"
}

test "a refrain is the same however it's scanned" {
  expect learned("gha-r aa=yaa=", "na-zar= aa=yaa~") == "ar/aayaa"
}

test "lines don't rhyme by half a vowel, by a consonant or by being the same" {
  expect learned("kaa=m- hai=", "kam= hai=") == "no rhyme"
  expect learned("hai=", "ka-bhi-") == "no rhyme"
  expect learned("dil= hai=", "gul= hai=") == "no rhyme"
  expect learned("kaa=T-", "baa=t-") == "no rhyme"
  expect learned("dil= hai=", "dil= hai=") == "no rhyme"
  expect learned("hai=", "kyaa= hai=") == "no rhyme"
  expect learned("kyaa= hai=", "hai=") == "no rhyme"
}

test "a later line's break is named" {
  scheme = Scheme { rhyme: "aa", refrain: ["kyaa", "hai"] }
  expect scheme.break_in(verse.parse(ghalib[3])) is none
  expect scheme.break_in(verse.parse("hai=")) == :refrain
  expect scheme.break_in(verse.parse("va-faa= kyuun= hai=")) == :refrain
  expect scheme.break_in(verse.parse("va-faa=kyaa= hai=")) == :refrain
  expect scheme.break_in(verse.parse("kyaa= hai=")) == :nothing_to_rhyme
  expect scheme.break_in(verse.parse("yaa=r- kyaa= hai=")) == :rhyme("yaar")
}
