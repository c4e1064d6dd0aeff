// The catalog of Alderwick College, which is invented.
import json { Json }
import ./calendar { Season }

// Credits are exact decimals, so half credits add up with no rounding.
pub type Credits = Decimal(1)

// When a course runs.
pub table Offering | label: Str {
  fall             | "Fall only"
  spring           | "Spring only"
  spring_summer    | "Spring and summer"
  fall_spring      | "Fall and spring"
  all_year         | "Fall, spring and summer"
}

// Which sections a course has.
pub table Sections | label: Str {
  campus           | "In person"
  online           | "Online"
  either           | "In person or online"
}

pub table Course | code: Str  | title: Str             | credits: Credits | runs: Offering | sections: Sections {
  writ_101       | "WRIT 101" | "Academic Writing"     | 3                | :fall_spring   | :campus
  writ_201       | "WRIT 201" | "Research Writing"     | 3                | :fall_spring   | :either
  phil_210       | "PHIL 210" | "Ethics"               | 3                | :fall_spring   | :either
  math_121       | "MATH 121" | "Calculus I"           | 4                | :all_year      | :campus
  math_122       | "MATH 122" | "Calculus II"          | 4                | :all_year      | :campus
  math_210       | "MATH 210" | "Discrete Math"        | 3                | :fall          | :campus
  math_220       | "MATH 220" | "Linear Algebra"       | 3                | :fall          | :campus
  stat_200       | "STAT 200" | "Statistics"           | 3                | :all_year      | :either
  cs_101         | "CS 101"   | "Programming I"        | 4                | :fall_spring   | :campus
  cs_102         | "CS 102"   | "Programming II"       | 4                | :fall_spring   | :campus
  cs_201         | "CS 201"   | "Data Structures"      | 4                | :fall_spring   | :campus
  cs_220         | "CS 220"   | "Computer Systems"     | 4.5              | :fall          | :campus
  cs_240         | "CS 240"   | "Algorithms"           | 4                | :spring_summer | :campus
  cs_250         | "CS 250"   | "Databases"            | 3                | :fall_spring   | :either
  cs_310         | "CS 310"   | "Language Design"      | 3                | :fall          | :campus
  cs_320         | "CS 320"   | "Operating Systems"    | 4                | :fall          | :campus
  cs_330         | "CS 330"   | "Networks"             | 3                | :spring        | :either
  cs_340         | "CS 340"   | "Compilers"            | 4                | :spring        | :campus
  cs_360         | "CS 360"   | "Machine Learning"     | 3                | :fall          | :campus
  cs_490         | "CS 490"   | "Capstone I"           | 3                | :fall          | :campus
  cs_491         | "CS 491"   | "Capstone II"          | 3                | :spring        | :campus
  bio_101        | "BIO 101"  | "Cell Biology"         | 4                | :fall_spring   | :campus
  bio_210        | "BIO 210"  | "Genetics"             | 4                | :spring        | :campus
  bio_330        | "BIO 330"  | "Molecular Lab"        | 1.5              | :spring        | :campus
  phys_131       | "PHYS 131" | "Physics"              | 4                | :fall_spring   | :campus
  chem_111       | "CHEM 111" | "General Chemistry I"  | 4.5              | :fall          | :campus
  chem_112       | "CHEM 112" | "General Chemistry II" | 4.5              | :spring_summer | :campus
  chem_221       | "CHEM 221" | "Organic Chemistry I"  | 4.5              | :fall          | :campus
  chem_222       | "CHEM 222" | "Organic Chemistry II" | 4.5              | :spring        | :campus
  chem_340       | "CHEM 340" | "Physical Chemistry"   | 3                | :fall          | :campus
  bioc_301       | "BIOC 301" | "Proteins"             | 4                | :fall          | :campus
  bioc_302       | "BIOC 302" | "Metabolism"           | 4                | :spring        | :campus
  bioc_490       | "BIOC 490" | "Thesis I"             | 3                | :fall          | :campus
  bioc_491       | "BIOC 491" | "Thesis II"            | 3                | :spring        | :campus
  econ_101       | "ECON 101" | "Markets and Prices"   | 3                | :all_year      | :either
  econ_102       | "ECON 102" | "Money and Growth"     | 3                | :fall_spring   | :either
  econ_201       | "ECON 201" | "Micro Theory"         | 4                | :fall          | :campus
  econ_202       | "ECON 202" | "Macro Theory"         | 4                | :spring        | :campus
  econ_310       | "ECON 310" | "Econometrics"         | 4                | :fall          | :campus
  econ_330       | "ECON 330" | "World Trade"          | 3                | :spring        | :either
  econ_350       | "ECON 350" | "Game Theory"          | 3                | :fall          | :either
  econ_490       | "ECON 490" | "Senior Seminar"       | 4                | :spring        | :campus
  arth_110       | "ARTH 110" | "World Art"            | 3                | :fall_spring   | :either
  hist_150       | "HIST 150" | "The Silk Roads"       | 3                | :fall_spring   | :either
  mus_105        | "MUS 105"  | "Choir"                | 1                | :fall_spring   | :campus
  psyc_101       | "PSYC 101" | "Psychology"           | 3                | :fall_spring   | :either
  span_101       | "SPAN 101" | "Spanish I"            | 4                | :fall_spring   | :campus
  art_125        | "ART 125"  | "Printmaking"          | 1.5              | :fall_spring   | :campus
  comm_130       | "COMM 130" | "Public Speaking"      | 3                | :fall_spring   | :campus
  cs_295         | "CS 295"   | "Web Studio"           | 3                | :spring        | :campus
  envs_160       | "ENVS 160" | "Field Ecology"        | 2                | :fall          | :campus
  geog_140       | "GEOG 140" | "Maps and Cities"      | 3                | :fall_spring   | :online
  pe_110         | "PE 110"   | "Swimming"             | 0.5              | :fall_spring   | :campus
  res_299        | "RES 299"  | "Directed Research"    | 4                | :fall_spring   | :campus
}

pub Course is Json

claim every course: Course { 0 < course.credits <= 4.5 }

// All of a course's prerequisites have to be passed in an earlier term.
pub table prerequisites(course: Course) -> List<Course> {
  :writ_201 or :phil_210 or :res_299 => [:writ_101]
  :math_122 or :math_210 or :stat_200 or :phys_131 => [:math_121]
  :math_220                          => [:math_122]
  :cs_102                            => [:cs_101]
  :cs_201 or :cs_220 or :cs_295      => [:cs_102]
  :cs_240                            => [:cs_201, :math_210]
  :cs_250                            => [:cs_201]
  :cs_310                            => [:cs_240]
  :cs_320                            => [:cs_201, :cs_220]
  :cs_330                            => [:cs_320]
  :cs_340                            => [:cs_220, :cs_310]
  :cs_360                            => [:cs_240, :math_220, :stat_200]
  :cs_490                            => [:cs_250, :cs_340, :writ_201]
  :cs_491                            => [:cs_490]
  :bio_210                           => [:bio_101]
  :bio_330                           => [:bio_210]
  :chem_112                          => [:chem_111]
  :chem_221                          => [:chem_112]
  :chem_222                          => [:chem_221]
  :chem_340                          => [:chem_112, :math_122, :phys_131]
  :bioc_301                          => [:bio_210, :chem_222]
  :bioc_302                          => [:bioc_301]
  :bioc_490                          => [:bio_330, :bioc_302, :writ_201]
  :bioc_491                          => [:bioc_490]
  :econ_201                          => [:econ_101, :math_121]
  :econ_202                          => [:econ_102, :math_121]
  :econ_310                          => [:econ_201, :stat_200]
  :econ_330                          => [:econ_201, :econ_202]
  :econ_350                          => [:econ_201]
  :econ_490                          => [:econ_310, :writ_201]
  else                               => []
}

// Each course is listed after its prerequisites, so no course can depend on itself.
claim every course: Course {
  prerequisites(course).all(earlier => Int(earlier) < Int(course))
}

// A late-start course begins in the middle of the term, so it can still replace a dropped one.
pub type LateStart = open | by_consent

pub table late_start(course: Course) -> LateStart? {
  :art_125 or :comm_130 or :envs_160 or :geog_140 or :pe_110 => :open
  :cs_295 or :res_299 => :by_consent
  else                => none
}

// A replacement is chosen with one tick, so it can't have two sections to choose between.
claim every course: Course { late_start(course) is none or course.sections != :either }

pub table is_in_season(offering: Offering, season: Season) -> Bool {
  :fall or :fall_spring                     | :fall   => true
  :spring or :spring_summer or :fall_spring | :spring => true
  :spring_summer                            | :summer => true
  :all_year                                 | _       => true
  _                                         | _       => false
}

pub fn Course.runs_in(self, season: Season) -> Bool {
  claim result == match season {
    :spring => @runs != :fall
    :summer => @runs is :spring_summer | :all_year
    :fall => @runs is :fall | :fall_spring | :all_year
  }

  is_in_season(@runs, season)
}

pub fn Course.label(self) -> Text { "{@code} {@title}" }

// A course is open to a student in a term if it runs then and she has passed its prerequisites.
pub fn Course.is_open(self, season: Season, passed: [Course]) -> Bool {
  @runs_in(season) and prerequisites(self).all(needed => passed.has(needed))
}
