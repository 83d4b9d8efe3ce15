// The shapes of the letters, as the middle lines of their strokes. pen.stet explains the notation.
// Capitals run from y = 0 down to the baseline at 100, small letters start at 32, and tails reach
// 128. A sharp corner needs two strokes, since a puddle can't creep round one.

pub table letter(symbol: Char) -> Str? {
  'A'                => "left leg: 38,0 0,100; right leg: 38,0 76,100; crossbar: 11,73 65,73"
  'B'                => "stem: 0,0 0,100; upper bowl: 0,0 27,0 >52,24 |27,48 0,48; lower bowl: 27,48 >58,74 |30,100 0,100"
  'C'                => "curve: 74,13 66,4/57,0/45,0 >0,50 |45,100 57,100/66,96/74,87"
  'D'                => "stem: 0,0 0,100; bowl: 0,0 22,0 >68,50 |22,100 0,100"
  'E'                => "stem: 0,0 0,100; top arm: 0,0 52,0; middle arm: 0,49 44,49; bottom arm: 0,100 52,100"
  'F'                => "stem: 0,0 0,100; top arm: 0,0 50,0; middle arm: 0,51 42,51"
  'G'                => "curve: 73,11 66,4/57,0/45,0 >0,50 |43,100 >80,56; bar: 46,56 80,56"
  'H'                => "left stem: 0,0 0,100; right stem: 64,0 64,100; crossbar: 0,50 64,50"
  'I'                => "stem: 17,0 17,100; head: 0,0 34,0; foot: 0,100 34,100"
  'J'                => "hook: 48,0 48,73 |24,100 >0,76"
  'K'                => "stem: 0,0 0,100; arm: 57,0 0,62; leg: 20,42 62,100"
  'L'                => "stem: 0,0 0,100; foot: 0,100 50,100"
  'M'                => "left leg: 6,0 0,100; left diagonal: 6,0 47,80; right diagonal: 88,0 47,80; right leg: 88,0 94,100"
  'N'                => "left stem: 0,0 0,100; diagonal: 0,0 66,100; right stem: 66,0 66,100"
  'O'                => "ring: 43,0 >0,50 |43,100 >86,50 |43,0"
  'P'                => "stem: 0,0 0,100; bowl: 0,0 27,0 >57,29 |27,58 0,58"
  'Q'                => "ring: 43,0 >0,50 |43,100 >86,50 |43,0; tail: 53,72 86,110"
  'R'                => "stem: 0,0 0,100; bowl: 0,0 27,0 >56,28 |27,56 0,56; leg: 28,56 59,100"
  'S'                => "spine: 55,10 48,3/40,0/30,0 >2,24 2,56/59,41/59,74 |29,100 17,100/7,96/0,88"
  'T'                => "top bar: 0,0 68,0; stem: 34,0 34,100"
  'U'                => "cup: 0,0 0,66 |32,100 >64,66 64,0"
  'V'                => "left arm: 0,0 36,100; right arm: 72,0 36,100"
  'W'                => "left arm: 0,0 25,100; left diagonal: 54,18 25,100; right diagonal: 54,18 83,100; right arm: 108,0 83,100"
  'X'                => "falling diagonal: 0,0 66,100; rising diagonal: 0,100 66,0"
  'Y'                => "left arm: 0,0 34,56; right arm: 68,0 34,56; stem: 34,56 34,100"
  'Z'                => "top bar: 2,0 60,0; diagonal: 60,0 0,100; bottom bar: 0,100 62,100"
  'Ç'                => "curve: 74,13 66,4/57,0/45,0 >0,50 |45,100 57,100/66,96/74,87; cedilla: 43,100 50,106/53,111/53,116 |34,129"
  'Ø'                => "ring: 43,0 >0,50 |43,100 >86,50 |43,0; slash: 82,-2 4,102"
  'Æ'                => "left leg: 54,0 0,100; stem: 64,0 64,100; crossbar: 15,73 64,73; top arm: 54,0 108,0; middle arm: 64,49 102,49; bottom arm: 64,100 108,100"
  'Œ'                => "bowl: 62,0 44,0 >0,50 |44,100 62,100; stem: 62,0 62,100; top arm: 62,0 108,0; middle arm: 62,49 102,49; bottom arm: 62,100 108,100"
  'Ł'                => "stem: 15,0 15,100; foot: 15,100 65,100; slash: 0,62 43,35"
  'a'                => "bowl: 58,55 54,41/43,32/29,32 >0,66 |29,100 43,100/54,91/58,77; stem: 58,32 58,100"
  'b'                => "stem: 0,-4 0,100; bowl: 0,55 4,41/15,32/29,32 >58,66 |29,100 15,100/4,91/0,77"
  'c'                => "curve: 50,40 45,35/39,32/31,32 >0,66 |31,100 39,100/45,97/50,92"
  'd'                => "bowl: 58,55 54,41/43,32/29,32 >0,66 |29,100 43,100/54,91/58,77; stem: 58,-4 58,100"
  'e'                => "crossbar: 0,66 57,66; curve: 57,66 |29,32 >0,66 |31,100 39,100/46,98/51,94"
  'f'                => "stem: 42,-3 39,-4/37,-4/35,-4 >14,18 14,100; crossbar: 0,36 38,36"
  'g'                => "bowl: 58,53 54,40/43,32/29,32 >0,63 |29,94 43,94/54,86/58,73; tail: 58,32 58,99 |29,128 20,128/12,126/6,121"
  'h'                => "stem: 0,-4 0,100; arch: 0,63 |28,32 >52,58 52,100"
  'i'                => "stem: 0,34 0,100; dot: 0,2"
  'ı'                => "stem: 0,34 0,100"
  'j'                => "tail: 18,34 18,109 |0,128; dot: 18,2"
  'k'                => "stem: 0,-4 0,100; arm: 45,32 0,73; leg: 18,59 49,100"
  'l'                => "stem: 0,-4 0,83 |16,100"
  'm'                => "stem: 0,32 0,100; first arch: 0,60 |23,32 >43,55 43,100; second arch: 43,60 |66,32 >86,55 86,100"
  'n'                => "stem: 0,32 0,100; arch: 0,63 |28,32 >52,58 52,100"
  'o'                => "ring: 30,32 >0,66 |30,100 >60,66 |30,32"
  'p'                => "stem: 0,32 0,128; bowl: 0,55 4,41/15,32/29,32 >58,66 |29,100 15,100/4,91/0,77"
  'q'                => "bowl: 58,55 54,41/43,32/29,32 >0,66 |29,100 43,100/54,91/58,77; stem: 58,32 58,128"
  'r'                => "stem: 0,32 0,100; shoulder: 0,66 |29,32 32,32/34,32/37,33"
  's'                => "spine: 44,38 39,34/32,32/24,32 >1,49 1,71/47,60/47,83 |23,100 14,100/6,98/0,93"
  't'                => "stem: 13,8 13,81 |31,100 34,100/37,100/40,98; crossbar: 0,34 39,34"
  'u'                => "cup: 0,32 0,74 |24,100 >52,69; stem: 52,32 52,100"
  'v'                => "left arm: 0,32 27,100; right arm: 54,32 27,100"
  'w'                => "left arm: 0,32 20,100; left diagonal: 44,40 20,100; right diagonal: 44,40 68,100; right arm: 88,32 68,100"
  'x'                => "falling diagonal: 0,32 52,100; rising diagonal: 0,100 52,32"
  'y'                => "left arm: 0,32 29,97; tail: 56,32 24,110 19,122/15,128/4,128"
  'z'                => "top bar: 1,32 48,32; diagonal: 48,32 0,100; bottom bar: 0,100 49,100"
  'ç'                => "curve: 50,40 45,35/39,32/31,32 >0,66 |31,100 39,100/45,97/50,92; cedilla: 29,100 36,106/39,111/39,116 |20,129"
  'ø'                => "ring: 33,32 >0,66 |33,100 >66,66 |33,32; slash: 65,26 1,106"
  'æ'                => "arch: 5,38 11,34/18,32/26,32 >51,56 51,78; bowl: 51,63 24,63 >0,82 |23,100 >51,78; crossbar: 51,66 104,66; curve: 104,66 |78,32 >51,66 |80,100 88,100/94,98/99,94"
  'œ'                => "ring: 27,32 >0,66 |27,100 >54,66 |27,32; crossbar: 54,66 107,66; curve: 107,66 |81,32 >54,66 |83,100 91,100/97,98/102,94"
  'ł'                => "stem: 19,-4 19,83 |35,100; slash: 0,59 40,35"
  'ß'                => "stem: 0,100 0,22; upper bowl: 0,22 |25,-4 >49,19 |28,43; lower bowl: 28,43 >60,72 |29,100"
  '0'                => "ring: 31,0 >0,50 |31,100 >62,50 |31,0"
  '1'                => "flag: 0,20 26,0; stem: 26,0 26,100"
  '2'                => "neck: 1,20 5,7/15,0/28,0 >55,26 55,52/22,72/0,100; foot: 0,100 57,100"
  '3'                => "upper bowl: 3,9 9,3/17,0/27,0 >52,23 |22,47; lower bowl: 22,47 >56,73 |27,100 16,100/7,97/0,90"
  '4'                => "diagonal: 52,0 0,73; crossbar: 0,73 68,73; stem: 52,0 52,100"
  '5'                => "top bar: 8,0 51,0; neck: 8,0 4,43; bowl: 4,43 11,40/18,38/26,38 >56,69 |26,100 16,100/7,97/0,91"
  '6'                => "back: 47,2 44,1/40,0/36,0 >0,56 0,70; bowl: 0,70 |29,100 >58,70 |29,41 >0,70"
  '7'                => "top bar: 0,0 56,0; diagonal: 56,0 17,100"
  '8'                => "upper ring: 29,46 >4,23 |29,0 >54,23 |29,46; lower ring: 29,46 >0,73 |29,100 >58,73 |29,46"
  '9'                => "bowl: 58,30 |29,0 >0,30 |29,59 >58,30; tail: 58,30 58,44 |22,100 18,100/14,99/11,98"
  '.'                => "dot: 0,98"
  ','                => "tail: 8,95 8,104/5,111/0,117"
  ':'                => "upper dot: 0,44; lower dot: 0,98"
  ';'                => "dot: 7,44; tail: 8,95 8,104/5,111/0,117"
  '…'                => "first dot: 0,98; second dot: 34,98; third dot: 68,98"
  '!'                => "stem: 0,0 0,64; dot: 0,98"
  '?'                => "hook: 0,16 4,6/13,0/25,0 >50,22 50,44/24,43/24,65; dot: 24,98"
  '¡'                => "dot: 0,30; stem: 0,64 0,128"
  '¿'                => "dot: 26,30; hook: 26,63 26,85/0,84/0,106 |25,128 37,128/46,122/50,112"
  '\'' or '‘' or '’' => "tick: 4,-2 0,20"
  '"' or '“' or '”'  => "left tick: 4,-2 0,20; right tick: 32,-2 28,20"
  '-'                => "dash: 0,64 32,64"
  '–' or '—'         => "dash: 0,64 72,64"
  '+'                => "bar: 0,58 56,58; stem: 28,30 28,86"
  '='                => "upper bar: 0,42 52,42; lower bar: 0,76 52,76"
  '/'                => "diagonal: 40,-4 0,108"
  '('                => "curve: 22,-6 -7,28/-7,82/22,116"
  ')'                => "curve: 0,-6 29,28/29,82/0,116"
  '#'                => "left stem: 25,6 13,100; right stem: 63,6 51,100; upper bar: 4,34 76,34; lower bar: 0,72 72,72"
  '&'                => "knot: 78,100 22,42 16,35/12,29/12,21 |33,0 >54,20 54,46/0,47/0,76 |28,100 50,100/66,84/74,58"
  '%'                => "upper ring: 17,0 >0,21 |17,42 >34,21 |17,0; slash: 82,0 26,100; lower ring: 91,58 >74,79 |91,100 >108,79 |91,58"
  '@'                => "bowl: 70,58 |50,36 >30,58 |50,80 >70,58; stem: 70,36 70,66 |86,82; curl: 86,82 >108,52 |55,2 >0,58 |55,114 64,114/72,113/80,110"
  '$'                => "spine: 62,15 54,8/45,6/34,6 >1,28 1,57/67,43/67,72 |34,94 20,94/9,91/0,84; stem: 34,-10 34,110"
  '£'                => "stem: 62,9 57,3/50,0/41,0 >16,26 16,70 |2,100; crossbar: 0,51 43,51; foot: 2,100 64,100"
  '€'                => "curve: 80,9 73,3/65,0/56,0 >13,50 |56,100 65,100/73,97/80,91; upper bar: 0,36 54,36; lower bar: 0,64 50,64"
  '♥' or '❤'         => "left lobe: 44,28 40,14/32,8/22,8 >0,32 0,60/28,78/44,100; right lobe: 44,28 48,14/56,8/66,8 >88,32 88,60/60,78/44,100"
  else               => none
}

// An accent is drawn as if the top of its letter were at 0,0. The ring is just long enough to
// take three mushrooms. Two larger caps would hide some of their letter's.
pub table accent(mark: Char) -> Str? {
  '\u{300}' => "grave accent: -10,-39 5,-27"
  '\u{301}' => "acute accent: 10,-39 -5,-27"
  '\u{302}' => "circumflex: 0,-39 -15,-27; circumflex: 0,-39 15,-27"
  '\u{303}' => "tilde: -21,-29 -6,-46/6,-16/21,-33"
  '\u{308}' => "left dot: -16,-29; right dot: 16,-29"
  '\u{30a}' => "ring accent: 0,-54 >-17,-39 |0,-24 >17,-39 |0,-54"
  '\u{30c}' => "caron: -15,-39 0,-27; caron: 15,-39 0,-27"
  else      => none
}
