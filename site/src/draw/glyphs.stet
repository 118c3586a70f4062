// The notebook's handwriting. Each letter is a width and a few pencil strokes, as an SVG path. Tall
// letters reach up to y = 2, short ones to 8, the baseline is 16, and tails hang down to 22.

pub table glyph(letter: Char) -> (F64, Str)? {
  'a'  => (8.6, "M6.5 9C3 6.5 0 11 .8 14.3S5.5 15 6.6 8.6Q6 14.5 8 16")
  'b'  => (8.2, "M1.6 2Q.8 9 1 16M1.2 11.5C4 6.5 8 8 7 12S3 16.8 1 15.2")
  'c'  => (7.2, "M6 9.2C4 6.5 0 10 .7 13.5S4.5 16.5 6.4 14.5")
  'd'  => (8.8, "M6.4 9.3C3 6.8 0 11 .8 14.3S5.5 15.5 6.5 10M7.2 2Q5.8 13.5 7.8 16")
  'e'  => (7.6, "M1 12.5C7 12.5 7.5 8 4.4 8S-.5 13 1.7 15.3Q4 17 6.8 14.4")
  'f'  => (6, "M6.5 3C4 .5 2.4 3 2.4 8Q2.5 13 2 18M0 9.2L5.5 8.5")
  'g'  => (8.2, "M6.5 9C3 6.5 0 11 .8 14S5.5 15 6.7 8.6Q7 18 5.5 20.5T.5 20")
  'h'  => (8.4, "M1.7 2Q1 9 1 16Q3 8 5.5 8.3T7.2 16")
  'i'  => (3.8, "M1.6 8.4Q.9 14 2.1 16M1.8 4.6l.3 .4")
  'j'  => (4.4, "M2.5 8.4Q3 18 1.7 20.4T-1.8 20.5M2.6 4.6l.3 .4")
  'k'  => (7.6, "M1.6 2L1 16M6.3 8Q4 11 1.4 12Q4 13 6.8 16")
  'l'  => (4, "M1.9 2Q.6 14.5 2.6 16")
  'm'  => (12.2, "M1 8.3L1.1 16Q2.6 8 4.7 8.3T5.9 15.5Q7.4 8 9.5 8.3T11 16")
  'n'  => (8.4, "M1 8.3L1.1 16Q3 8 5.5 8.3T7.2 16")
  'o'  => (8, "M4.3 8C0 8.5 -.5 16 3.4 16S8.6 8.5 3.4 8.4")
  'p'  => (8.2, "M1.3 8.2L.9 21.5M1.3 11.5C4 6.5 8 8 7 12S3 16.6 1.2 15")
  'q'  => (8.4, "M6.5 9C3 6.5 0 11 .8 14S5.5 15 6.7 8.6L6 21.5L8.2 19.5")
  'r'  => (6.6, "M1 8.3L1.3 16Q2 7 6.2 8.5")
  's'  => (6.9, "M5.7 8.8C2.5 6.8 -.8 10.2 3 11.8S5 17.6 .5 15.2")
  't'  => (6.2, "M2.8 3.8Q1.7 13 2.7 15.3T5.7 15M0 8.8L5.6 8.2")
  'u'  => (8.5, "M1.2 8.3Q.2 16 2.9 16T6.7 8.3Q6.2 14 7.7 16")
  'v'  => (7.4, "M.5 8.3Q2 12 3.2 16Q5.6 12 6.6 8")
  'w'  => (11, "M.6 8.3Q1 13 2.7 16L5.3 10L7.5 16Q10 12 10 8")
  'x'  => (7.4, "M.8 8.3L6.5 16M6.4 8L.6 16.2")
  'y'  => (8, "M1 8.3Q.4 15.5 2.9 15.5T6.7 8.3Q6.7 18 5.2 20.5T.4 20")
  'z'  => (7.6, "M.9 8.6L6.3 8.3L.8 16L6.8 15.6")
  'A'  => (10.6, "M.4 16.2L5.2 2.4L9.4 16M1.6 11.6L8.8 10.8")
  'B'  => (9.6, "M1.6 3L1.3 16M.8 3.2C9 .5 9.5 7.5 3.4 8.8C11 8.5 9.6 17 1 15.8")
  'C'  => (10, "M8.8 4.2C5 -.4 0 6 .8 11.5S6.5 17 9 14")
  'D'  => (10.4, "M1.8 3L1.4 16M.5 2.8C12 2 12 16 .8 16")
  'E'  => (9, "M8 2.5L1.6 3L1.2 16L8 15.6M1.4 9.4L6.6 9")
  'F'  => (8.4, "M8 2.5L1.6 3L1.2 16.2M1.4 9.6L6.4 9.2")
  'G'  => (10.8, "M8.8 4C5 -.2 0 6 .8 11.5S9.5 18 9.3 10L5.4 10.3")
  'H'  => (10.4, "M1.6 2.6L1.2 16M9 2.4L8.7 16.2M.6 9.8L9.4 9")
  'I'  => (6, "M3 2.8L2.7 16M.6 2.9L5.4 2.6M.4 16.1L5.2 15.8")
  'J'  => (8.4, "M6.4 2.6Q7.4 16 3.6 16.2Q1 16 .5 13")
  'K'  => (9.4, "M1.6 2.5L1.2 16M8.2 2.6Q5 7.5 1.5 9.6Q5 11 8.6 16")
  'L'  => (8.4, "M1.8 2.4L1.2 16L7.8 15.5")
  'M'  => (13, "M.8 16L2.2 2.6L6.2 12L10.6 2.4L11.7 16.2")
  'N'  => (10.8, "M1.1 16L1.6 2.6L8.8 16L9.4 2.2")
  'O'  => (11.4, "M6 2.5C-.5 3 -1 16 5 16.1S12.6 2.6 4.6 3.1")
  'P'  => (9, "M1.7 3L1.3 16.2M.7 3.3C10.5 0 11 10.5 1.6 10.4")
  'Q'  => (11.6, "M6 2.5C-.5 3 -1 16 5 16.1S12.6 2.6 4.6 3.1M6 12L10.6 17.5")
  'R'  => (9.6, "M1.7 3L1.3 16.2M.7 3.3C10 0 10.5 9 2 9.6Q6 12 8.6 16")
  'S'  => (9, "M7.8 3.8C4 0 -2 6 4 8.8S7 19 .5 14.6")
  'T'  => (9, "M0 3.1L9.8 2.4M4.9 2.9L4.4 16.2")
  'U'  => (10.6, "M1.4 2.6Q0 16 4.8 16.1T9.2 2.4")
  'V'  => (9.8, "M.5 2.6L4.5 16.2L9.2 2.3")
  'W'  => (14, "M.5 2.6L3.3 16L6.8 6.5L9.8 16.2L13.3 2.2")
  'X'  => (9.6, "M.9 2.7L8.6 16M8.6 2.4L.6 16.2")
  'Y'  => (9, "M.5 2.6L4.4 9.6M8.7 2.4L4.4 9.6L4.1 16.2")
  'Z'  => (9.6, "M1 3L8.4 2.6L.8 16L8.8 15.6")
  '0'  => (9, "M4.8 3C0 3 -.5 16 4 16S9.5 3 4 3.5")
  '1'  => (6.4, "M.8 6L4 3L3.7 16.2")
  '2'  => (9, "M1 6C2.5 1 9 2.5 6.8 8Q5 12 .9 16L8 15.6")
  '3'  => (8.8, "M1.2 4.4C7 .5 9.5 7.5 3.4 9C10.5 9 7 19 .6 14.8")
  '4'  => (9.2, "M4 3L.6 11.8L8.4 11.4M6.4 6L6 16.4")
  '5'  => (8.8, "M7.5 3L2 3.3L1.4 9C10 5.5 9 19.5 .6 15")
  '6'  => (8.8, "M6.6 3C0 5 -.5 16 4.2 16S9 6.5 1.2 11.2")
  '7'  => (8.4, "M.6 3.5L7.7 3.1Q4.5 9 3.2 16.2")
  '8'  => (8.8, "M6.8 4C3 1 -1 6 4 9S6.5 16.2 4 16S-1 12 4 9Q7.8 6.5 6.8 4")
  '9'  => (8.8, "M7.2 4.4C3 .5 -1.5 8 2.4 9.6Q6 10.5 7.3 4.2Q7 11 5.6 16.2")
  '.'  => (3.6, "M1.2 15.4l.4 .4")
  ','  => (3.6, "M1.8 15Q1.8 17 .5 18.4")
  ':'  => (4, "M1.7 9.4l.4 .4M1.4 15.2l.4 .4")
  '!'  => (4.6, "M2.5 2.2L1.9 11.8M1.6 15.4l.4 .4")
  '?'  => (8, "M.8 5C3 0 10 3.5 5.4 7.6Q3.3 9.3 3.4 12M3.2 15.4l.4 .4")
  '\'' => (3, "M1.9 2.4Q1.9 4.5 .9 6")
  '-'  => (6.4, "M.8 11.6L5.4 11.2")
  '+'  => (9, "M.8 10.7L8 10.3M4.5 6.8L4.3 14.2")
  '='  => (9, "M1 9L7.8 8.7M.8 12.8L7.8 12.6")
  '%'  => (12, "M9.6 2.8L2 16.2M3 3C0 3 0 8 2.6 8S5.6 3 2.6 3.2M9 11C6 11 6 16 8.6 16S11.6 11 8.6 11.2")
  else => none
}
