<!doctype html>
<html lang="en">
<head>
  <meta charset="utf-8">
  <meta name="viewport" content="width=device-width, initial-scale=1">
  <title>Reading Cracks in Stone</title>
  <meta name="description" content="Compare the cracks in a cathedral bay with those that different movements would cause, and plan where to put gauges.">
  %SCRIPTS%
  %STYLES%
</head>
<body></body>
</html>
