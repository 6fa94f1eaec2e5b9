// The rounds that a match can be shot over. Cases are saved, so add to them and don't remove any.

pub table Round | title: Str     | course: Str                        | max_score: Int {
  portsmouth    | "Portsmouth"   | "60 arrows at 20 yards"            | 600
  wa_18         | "WA 18"        | "60 arrows at 18 meters"           | 600
  bray          | "Bray I"       | "30 arrows at 20 yards"            | 300
  worcester     | "Worcester"    | "60 arrows at 20 yards, five-zone" | 300
  frostbite     | "Frostbite"    | "36 arrows at 30 meters"           | 360
  short_metric  | "Short Metric" | "72 arrows at 50 and 30 meters"    | 720
  national      | "National"     | "72 arrows at 60 and 50 yards"     | 648
  wa_70         | "WA 70"        | "72 arrows at 70 meters"           | 720
}
