const spring = Term { year: 2027, season: :spring }

expect spring.next().label() == "Summer 2027"
expect spring.next_regular().label() == "Fall 2027"
expect spring.next().next_regular().label() == "Fall 2027"
expect spring.next_regular().next_regular().label() == "Spring 2028"
expect spring.previous().label() == "Fall 2026"
expect spring.next_regular().previous().label() == "Summer 2027"

expect "{spring.last_day()}" == "2027-05-14"
expect "{spring.next().last_day()}" == "2027-08-06"
expect "{spring.next_regular().last_day()}" == "2027-12-17"

expect "{spring.last_day_to_join()} {spring.last_day_to_drop()}" == "2027-03-26 2027-04-16"

const fall = Term { year: 2030, season: :fall }

expect "{fall.last_day_to_join()} {fall.last_day_to_drop()}" == "2030-10-29 2030-11-19"
