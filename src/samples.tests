// The policy and the documents that the tests share.
import ./charset { Charset }
import ./policy { Policy }

pub const policy_text = """
  Arial = Latin, Greek, Signs
  Times = Latin, Wide
  SimSun = Han
  Frutiger =
  """

pub table characters_of(font: Str) -> Str {
  "Latin" => "20-7e a0-ff"
  "Greek" => "20 370-3ff"
  "Signs" => "20 2022 2610"
  "Wide"  => "20-7e a0-ff 370-3ff"
  "Han"   => "20 4e00-9fff"
  else    => ""
}

pub fn parse_policy(text: Str = policy_text) -> Policy {
  Policy.parse(text, font => Charset.parse(characters_of(font)))
}
