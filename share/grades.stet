// The grades that a bar can be. Each matches only itself, since whether a near equivalent will do
// for a shaft is an engineer's decision. Cases are saved, so add new ones at the end.
pub table Grade | label: Str  | kind: Str {
  en3           | "EN3"       | "mild steel"
  en8           | "EN8"       | "medium carbon"
  en9           | "EN9"       | "higher carbon"
  en19          | "EN19"      | "chrome-moly"
  en24          | "EN24"      | "nickel-chrome-moly"
  en31          | "EN31"      | "bearing steel"
  en36          | "EN36"      | "case hardening"
  aisi_1018     | "AISI 1018" | "mild steel"
  aisi_1020     | "AISI 1020" | "mild steel"
  aisi_1045     | "AISI 1045" | "medium carbon"
  aisi_4140     | "AISI 4140" | "chrome-moly"
  aisi_4340     | "AISI 4340" | "nickel-chrome-moly"
  aisi_8620     | "AISI 8620" | "case hardening"
  ss_304        | "SS 304"    | "stainless"
  ss_316        | "SS 316"    | "stainless"
  ss_410        | "SS 410"    | "hardenable stainless"
  ss_420        | "SS 420"    | "hardenable stainless"
  ss_431        | "SS 431"    | "hardenable stainless"
}
