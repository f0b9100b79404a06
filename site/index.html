<!doctype html>
<html lang="en" class="dark">
<head>
  <meta charset="utf-8">
  <meta name="viewport" content="width=device-width, initial-scale=1">
  <meta name="description" content="Draw relay links between stars, so that greetings crawling at light speed arrive while someone is still listening.">
  <meta name="theme-color" content="#090b1a">
  <link rel="icon" href="/icon.svg">
  <title>A Century to Say Hello</title>
  %SCRIPTS%
  %STYLES%
</head>
<body></body>
</html>
