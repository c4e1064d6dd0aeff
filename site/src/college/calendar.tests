import ../helpers { spring_2027 }

expect spring_2027.next().label() == "Summer 2027"
expect spring_2027.next_regular().label() == "Fall 2027"
expect spring_2027.next().next_regular().label() == "Fall 2027"
expect spring_2027.next_regular().next_regular().label() == "Spring 2028"
expect spring_2027.previous().label() == "Fall 2026"
expect spring_2027.next_regular().previous().label() == "Summer 2027"

expect "{spring_2027.last_day()}" == "2027-05-14"
expect "{spring_2027.next().last_day()}" == "2027-08-06"
expect "{spring_2027.next_regular().last_day()}" == "2027-12-17"

expect "{spring_2027.last_day_to_join()} {spring_2027.last_day_to_drop()}"
  == "2027-03-26 2027-04-16"

const fall_2030 = Term { year: 2030, season: :fall }

expect "{fall_2030.last_day_to_join()} {fall_2030.last_day_to_drop()}" == "2030-10-29 2030-11-19"
