// Writes millimeters as people read them.

pub fn centimeters(millimeters: Int) -> Text { "{tenths(millimeters)} cm" }

pub fn inches(millimeters: Int) -> Text { "{tenths((millimeters * 100 + 127) / 254)} in" }

fn tenths(count: Int) -> Text {
  require count >= 0

  if count % 10 == 0 { "{count / 10}" } else { "{count / 10}.{count % 10}" }
}

expect centimeters(135) == "13.5 cm" and centimeters(450) == "45 cm" and centimeters(4) == "0.4 cm"
expect inches(254) == "10 in" and inches(430) == "16.9 in" and inches(160) == "6.3 in"
