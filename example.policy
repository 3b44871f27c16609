wait-after "try again in"

class usage
  exit 2 64-66
  permanent

class busy
  phrase "service unavailable"
  phrase "rate limit"
  retries 2
  delay 500ms
  growth 1.5
  max-delay 1m

class killed
  signal KILL
  retries 1
