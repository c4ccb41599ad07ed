<!doctype html>
<html lang="en">
<head>
  <meta charset="utf-8">
  <meta name="viewport" content="width=device-width, initial-scale=1">
  <title>Did the rent rise pay?</title>
  <meta name="description" content="Self-storage tenants who got a rent increase, compared with similar tenants who didn't.">
  <link rel="icon" href="/door.svg">
  %SCRIPTS%
  %STYLES%
</head>
<body></body>
</html>
