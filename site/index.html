<!doctype html>
<html lang="en">
<head>
  <meta charset="utf-8">
  <meta name="viewport" content="width=device-width, initial-scale=1">
  <title>Unpaid Invoices Over Time</title>
  <meta name="description" content="See who owed what on any date, and whose paying habits are slipping.">
  %SCRIPTS%
  %STYLES%
</head>
<body></body>
</html>
