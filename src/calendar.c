// The C side of calendar.stet. It never calls setlocale, so months and weekdays are in English.
// cc: -D_GNU_SOURCE
#include <ctype.h>
#include <stdlib.h>
#include <string.h>
#include <time.h>
#include "stet.h"

// Returns a copy that ends in a zero byte. Stet frees it when the call ends.
static char *c_string(Bytes bytes) {
  char *string = stet_allocate(bytes.size + 1);
  if (bytes.size > 0) memcpy(string, bytes.data, bytes.size);
  return string;
}

static Fields fields_of(const struct tm *tm) {
  return (Fields){
    .year = (int64_t)tm->tm_year + 1900, .month = tm->tm_mon + 1, .day = tm->tm_mday,
    .hour = tm->tm_hour, .minute = tm->tm_min, .second = tm->tm_sec, .weekday = tm->tm_wday,
  };
}

// Returns the letter of the directive that the format starts with, or 0 if it's plain text.
static char directive_at(const char *format) {
  return *format == '%' ? format[1 + strspn(format + 1, "_-^#0123456789")] : 0;
}

// Whether the format goes on with something that can match nothing: a space, %n, %t or %Z.
static bool starts_with_gap(const char *format) {
  char letter = directive_at(format);
  return isspace((unsigned char)*format) || letter == 'n' || letter == 't' || letter == 'Z';
}

static bool is_inside_number(const char *text, const char *at) {
  return at > text && isdigit((unsigned char)at[-1]) && isdigit((unsigned char)*at);
}

// %Z skips any word, and not just a zone's name, which starts with a letter.
static void check_zone(const char *text, const char *zone, Parsed *parsed) {
  while (isspace((unsigned char)*zone)) zone++;
  if (*zone && !isalpha((unsigned char)*zone)) {
    parsed->stray_at.is_some = true;
    parsed->stray_at.value = zone - text;
  }
}

// Returns the punctuation that the format starts with, or 0.
static char punctuation_at(const char *format) {
  if (*format == '%' && format[1] != '%') return 0;
  return ispunct((unsigned char)*format) ? *format : 0;
}

// glibc's %Z runs on to the next space. If punctuation should end the name sooner, this turns both
// the name and the directive into spaces, which match each other and leave all else where it was.
static void blank_closed_zone(char *zone, char *directive) {
  char *after = strchr(directive, 'Z') + 1;
  char closer = punctuation_at(after);
  char *end = zone;
  while (isspace((unsigned char)*end)) end++;
  while (*end && *end != closer && !isspace((unsigned char)*end)) end++;
  if (!closer || *end != closer) return;
  memset(zone, ' ', end - zone);
  memset(directive, ' ', after - directive);
}

// Reads a text from one gap in the format to the next, notes what's at each, and blanks the zones
// that strptime would overrun. It's done here, since a call into the sandbox costs more than
// strptime does.
static void walk_gaps(char *text, char *format, Parsed *parsed) {
  char *end = text;
  for (char *piece = format, *at = format; *at; at += at[0] == '%' && at[1] == '%' ? 2 : 1) {
    if (!starts_with_gap(at)) continue;
    char kept = *at;
    *at = 0;
    end = strptime(end, piece, &(struct tm){0});
    *at = kept;
    if (!end || is_inside_number(text, end)) parsed->splits_number = true;
    if (!end) return;
    if (directive_at(at) == 'Z') {
      check_zone(text, end, parsed);
      blank_closed_zone(end, at);
    }

    piece = at;
  }
}

// glibc turns %j into a month and a day only if it has read no weekday. Day 366 of a common year
// keeps its day of 0, which is impossible.
static void fill_in_month_and_day(struct tm *tm) {
  struct tm date = {.tm_year = tm->tm_year, .tm_mday = tm->tm_yday + 1};
  timegm(&date);
  if (date.tm_year != tm->tm_year) return;
  tm->tm_mon = date.tm_mon;
  tm->tm_mday = date.tm_mday;
}

// For %s, glibc gives the local time.
static void make_local_time_utc(void) {
  static bool is_done;
  if (is_done) return;
  if (setenv("TZ", "UTC0", 1) != 0) abort();
  tzset();
  is_done = true;
}

static ParsedOrNone calendar_strptime(Bytes text, Bytes format) {
  make_local_time_utc();
  char *start = c_string(text);
  char *directives = c_string(format);
  Parsed parsed = {0};
  walk_gaps(start, directives, &parsed);

  struct tm tm = {0};
  const char *end = strptime(start, directives, &tm);
  if (!end) return (ParsedOrNone){.is_some = false};
  if (tm.tm_mday == 0) fill_in_month_and_day(&tm);

  parsed.size = end - start;
  parsed.fields = fields_of(&tm);
  parsed.utc_offset = tm.tm_gmtoff;
  return (ParsedOrNone){.is_some = true, .value = parsed};
}

// timegm can't fail for a year from 0 to 9999, so -1 is the last second of 1969.
static Normalized calendar_timegm(Fields fields) {
  struct tm tm = {
    .tm_year = fields.year - 1900, .tm_mon = fields.month - 1, .tm_mday = fields.day,
    .tm_hour = fields.hour, .tm_min = fields.minute, .tm_sec = fields.second,
  };
  time_t seconds = timegm(&tm);
  return (Normalized){.seconds = seconds, .fields = fields_of(&tm)};
}
