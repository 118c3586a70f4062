expect tray(1).title == "Two sacs"
expect tray(9).title == "A pair of lungs"

test "a dealt tray is new, works, and has at least three parts to share out" {
  dealt = tray(each(10..30))
  expect dealt.title == "Odds and ends" and works(dealt.answer)
  expect dealt.answer.parts().count(part => not part.is_sac()) >= 3
}

test "a number always gives the same tray, and the next gives another" {
  expect tray(10) == tray(10) and tray(10) != tray(11)
}

// Each tray's tree and its parts in order, which is how saved arrangements and notes refer to them.
// The capitals are small, middling and big sacs, and the rest are drops, pegs and straws.
const first_trays = """
  pair:SBdd three:SMBddd three:SBBdp four:MBBBs four:SSMBddp lopsided:SMBds five:SMBBdps
  six:SSMMBBdddddpps seven:SSMMMBBdddddpps five:SSMMSddd four:MBBSddds four:BSMSddpp five:BMBBSddd
  four:SMMMddp six:BBMMSSdddp five:SSMSdps five:BSBBddp four:BSMSdpp five:MMSBMdddp four:BSMSddddd
  six:BMSBSMdddp four:MSBMdddp six:MMMBBSddd four:SMBMddp four:SSSMddp four:SBMSdddpp four:MBMSdddd
  four:MSMBddddp four:BSMBddp five:MSMSdddd four:SMBBdddd six:BSBMMdddp six:BSMBBdddp four:MSBMddd
  four:MMBMddp five:SMSSMddpp six:MBSMSdddd five:SBMSdpps four:MSBBdpp four:MBSBdddp four:SSSSdpp
  six:MMMBSddps six:BMSMBBdddp four:SBMBdddp four:BMMSdddp five:MMBMdpp six:MBMSSMddddp five:BMSMdpp
  six:BSMBMBdpp six:BMBMSddps five:SBMBdddp four:BMBSddp four:BMBMdps four:MSBMddp six:BSBBBddp
  four:BMMMddp five:SBMBBddp five:BMMSMddpp six:SMMSBddddp six:MMMSBddp seven:BSMBBSMddddp
  five:MSBBddp four:SMSSdddp five:MSBSMdddpp seven:SBMSBBdddp five:MSMMddp five:MSSMddp six:BBMBSddd
  five:MMMBMddps four:BBMMpps four:SBBBdpp six:BSMMSddp four:SMSBdddpp five:MSSMMddpp four:MBSSdddp
  seven:BBMSMBddpp four:BBSMdddd five:MBBSSddddp five:BSSSdddp five:BMMMddd four:MMSBdddp
  five:SSSSMdddp four:SMSMddp four:SBSBdddddp four:BMBSddpp six:MBBMMdds four:BBSMddd
  five:SMBSBdddpp four:BSMMddpp four:SBSMddp four:SSSSdpp four:SSMMddp six:BBSBMMddp five:SBMSddp
  seven:SMBBBMddp four:MBSBdddp six:BMMBMBddp five:MMSMddp seven:MMBMMBMddd six:MMBMMddp
  five:SMMBddp five:BSMSddpp four:MSSSddds six:BSMMBdpp four:MSSMddp five:SBBBdps four:MMBMddd
  four:MBSBdps four:MBMMddp six:MBSSMddddd six:SMMMMSdddp five:SMMBSddddp five:BBMSSddddp
  four:MMSSdddd five:MMSBddd four:BSSBddpp four:SSBBdddps four:SMMBdddpp five:SMMSddp four:MMMMddp
  four:MBSMddp six:SMMBBdddd four:SSSSdddp five:SSSMMdddp four:MSBMdddp seven:BMSMBMddp four:MMMBddp
  six:MMSMSSddd five:MSSSddddp four:SMBSddddp four:MMSBddp four:MMBSdddp five:MSMBSdddp
  five:BSSMdddp four:MMBMddp six:MSSMMdpp five:MBBSBddd six:MBMSSddpp six:SBMMMMdddp four:MBMMddp
  four:BSSMdddp four:MSBBdps four:MMSSddp five:MMMBddp five:MSMSdddp five:BBMMMddp five:BBSMddp
  four:SMMBddddd four:MMBSddp four:MSSSddp
  """

test "trays 1 to 150 keep their trees and parts" {
  number = each(1..=150)
  answer = tray(number).answer
  initials = answer.parts().map(part => match part {
    :sac(size) => size.name[..1].upper_ascii()
    :drop => "d"
    :peg => "p"
    :straw => "s"
  })

  expect "{answer.tree.name}:{initials.join("")}" == first_trays.words().list()[number - 1].utf8()
}

test "trays past 150 keep their trees and parts too" {
  (number, tips, counts) = each((155, 7, [1, 3, 2, 2, 1, 1]), (1000, 5, [4, 0, 0, 3, 1, 1]))
  kinds: List<Part> = [:sac(:small), :sac(:middling), :sac(:big), :drop, :peg, :straw]
  dealt = tray(number).unpacked()
  expect dealt.tree.tips().size == tips and kinds.map(kind => dealt.count(kind, none)) == counts
}
