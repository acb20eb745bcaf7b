# The editor's table of meters. Each row is a name and then a pattern.
#
#   =      a long syllable
#   -      a short syllable
#   (a|b)  a or b. List the usual one first, since it wins a tie for the closest pattern,
#          unless the other has fewer uncounted syllables or is nearer to the line in size.
#   (|-)   nothing or a short syllable: the uncounted one that may end a line or a half-line.
#          Only a syllable marked - fits there, and never a flexible one. (-|) means the same.
#
# Spaces, and the slashes between feet, are only for the eye.

hazaj-salim          - = = = / - = = = / - = = = / - = = = (|-)
hazaj-mahzuf         - = = = / - = = = / - = = (|-)
hazaj-akhrab         = = - / - = = = (|-) // = = - / - = = = (|-)
hazaj-akhrab-makfuf  = = - / - = = - / - = = - / - = = (|-)
hazaj-akhrab-maqbuz  = = (- / -|= /) = - = / - = = (|-)
hazaj-ashtar         = - = / - = = = (|-) // = - = / - = = = (|-)
ramal-mahzuf         = - = = / = - = = / = - = = / = - = (|-)
ramal-mahzuf-short   = - = = / = - = = / = - = (|-)
ramal-makhbun        (=|-) - = = / - - = = / - - = = / (=|- -) = (|-)
ramal-makhbun-short  (=|-) - = = / - - = = / (=|- -) = (|-)
ramal-mashkul        - - = - / = - = = (|-) // - - = - / = - = = (|-)
rajaz-salim          = = - = / = = - = / = = - = / = = - = (|-)
rajaz-matvi          = - - = / - = - = (|-) // = - - = / - = - = (|-)
khafif               (=|-) - = = / - = - = / (=|- -) = (|-)
mujtas               - = - = / - - = = / - = - = / (=|- -) = (|-)
muzari-akhrab        = = - / = - = = (|-) // = = - / = - = = (|-)
muzari-makfuf        = = - / = - = - / - = = - / = - = (|-)
munsarih             = - - = / = - = (|-) // = - - = / = - = (|-)
sari                 = - - = / = - - = / = - = (|-)
kamil                - - = - = / - - = - = / - - = - = / - - = - = (|-)
mutaqarib-salim      - = = / - = = / - = = / - = = (|-)
mutaqarib-mahzuf     - = = / - = = / - = = / - = (|-)
mutadarik-salim      = - = / = - = / = - = / = - = (|-)

# Mir's "Hindi" meter, in which two short syllables may stand for every second long one.
hindi  = (=|--) / = (=|--) / = (=|--) / = (=|--) / = (=|--) / = (=|--) / = (=|--) / = (|-)
