<!doctype html>
<html lang="en">
<head>
  <meta charset="utf-8">
  <meta name="viewport" content="width=device-width, initial-scale=1">
  <title>Can I Drop This Course?</title>
  <meta name="description" content="See what dropping a course would do to an international student’s full-time status, graduation date and permitted stay, at an invented college.">
  %SCRIPTS%
  %STYLES%
</head>
<body></body>
</html>
