{"person":"mei","questions":[["mei",{
  "student":{
    "major":"computer_science","term":{"year":2027,"season":"spring"},"is_first_term":false,
    "stay_ends":"2029-05-31","other_credits":15.0,
    "courses":[
      ["writ_101","passed"],["math_121","passed"],["math_122","passed"],["math_210","passed"],
      ["cs_101","passed"],["cs_102","passed"],["cs_201","passed"],["cs_220","passed"],
      ["cs_240","in_person"],["stat_200","in_person"],["writ_201","in_person"],
      ["cs_250","online"],["arth_110","online"]
    ]
  },
  "dropped":"cs_240","added":["comm_130"],"allows_summer":true
}]]}
