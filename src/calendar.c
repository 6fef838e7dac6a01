// The C side of calendar.stet. It never calls setlocale, so months and weekdays are in English.
// cc: -D_GNU_SOURCE
#include <string.h>
#include <time.h>
#include "stet.h"

// Returns a copy that ends in a zero byte. Stet frees it when the call ends.
static const char *c_string(Bytes bytes) {
  char *string = stet_allocate(bytes.size + 1);
  if (bytes.size > 0) memcpy(string, bytes.data, bytes.size);
  return string;
}

static Fields fields_of(const struct tm *tm) {
  return (Fields){
    .year = (int64_t)tm->tm_year + 1900, .month = tm->tm_mon + 1, .day = tm->tm_mday,
    .hour = tm->tm_hour, .minute = tm->tm_min, .second = tm->tm_sec, .weekday = tm->tm_wday,
  };
}

static ParsedOrNone calendar_strptime(Bytes text, Bytes format) {
  struct tm tm = {0};
  const char *start = c_string(text);
  const char *end = strptime(start, c_string(format), &tm);
  if (!end) return (ParsedOrNone){.is_some = false};

  // For %s, glibc gives the machine's local time, and sets tm_gmtoff to match.
  Parsed parsed = {.size = end - start, .fields = fields_of(&tm), .utc_offset = tm.tm_gmtoff};
  return (ParsedOrNone){.is_some = true, .value = parsed};
}

// timegm can't fail for a year from 0 to 9999, so -1 is the last second of 1969.
static Normalized calendar_timegm(Fields fields) {
  struct tm tm = {
    .tm_year = fields.year - 1900, .tm_mon = fields.month - 1, .tm_mday = fields.day,
    .tm_hour = fields.hour, .tm_min = fields.minute, .tm_sec = fields.second,
  };
  time_t seconds = timegm(&tm);
  return (Normalized){.seconds = seconds, .fields = fields_of(&tm)};
}
