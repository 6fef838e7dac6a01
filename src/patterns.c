// The C side of patterns.stet. Expressions are in the C.UTF-8 locale, whatever the user's is. glibc
// is much slower there, so a line that's all ASCII is matched in the C locale, to the same effect.
// cc: -D_GNU_SOURCE
#include <limits.h>
#include <locale.h>
#include <regex.h>
#include <stdlib.h>
#include <string.h>
#include "stet.h"

struct Pattern {
  locale_t locale;
  regex_t for_utf8;
  regex_t for_ascii;
};

static void patterns_free_Pattern(Pattern *self) {
  regfree(&self->for_ascii);
  regfree(&self->for_utf8);
  freelocale(self->locale);
  free(self);
}

static bool continues_character(uint8_t byte) { return (byte & 0xc0) == 0x80; }

// Keeps just the first byte of each character, so that it's still one item, which no ASCII matches.
// Stet frees the copy when the call ends.
static const char *first_bytes(Text text) {
  char *string = stet_allocate(text.size + 1), *end = string;
  for (size_t i = 0; i < text.size; i++) {
    if (!continues_character(text.data[i])) *end++ = text.data[i];
  }
  return string;
}

// Compiles both forms, or neither. Returns regcomp's error.
static int compile_both(Pattern *pattern, Text expression) {
  locale_t before = uselocale(pattern->locale);
  int error = regcomp(&pattern->for_utf8, expression.data, REG_EXTENDED);
  uselocale(before);
  if (error) return error;

  error = regcomp(&pattern->for_ascii, first_bytes(expression), REG_EXTENDED);
  if (error) regfree(&pattern->for_utf8);
  return error;
}

static StetOutcome patterns_Pattern_compile(Text expression, StetOutcome ok(Pattern *result)) {
  if (strlen(expression.data) != expression.size) return stet_fail("it has a zero byte");
  locale_t locale = newlocale(LC_CTYPE_MASK, "C.UTF-8", (locale_t)0);
  if (!locale) return stet_fail("glibc's C.UTF-8 locale isn't installed");
  Pattern *pattern = malloc(sizeof *pattern);
  if (!pattern) abort();
  pattern->locale = locale;

  int error = compile_both(pattern, expression);
  if (error) {
    char reason[128];
    regerror(error, NULL, reason, sizeof reason);
    freelocale(locale);
    free(pattern);
    return stet_fail("%s", reason);
  }

  if (pattern->for_utf8.re_nsub != 1) {
    patterns_free_Pattern(pattern);
    return stet_fail("it needs exactly one group in parentheses");
  }

  return ok(pattern);
}

static void add_captures(CaptureList *captures, const regex_t *regex, Bytes text, size_t line) {
  if (text.size > INT_MAX) abort();  // glibc's offsets are ints.
  for (regoff_t from = 0, size = text.size; from < size;) {
    // With REG_STARTEND, the line needn't end in a zero byte, and may have some inside.
    regmatch_t found[2] = {{.rm_so = from, .rm_eo = size}};
    int error = regexec(regex, (const char *)text.data, 2, found, REG_STARTEND);
    if (error == REG_NOMATCH) return;
    if (error) abort();  // Memory has run out, and a missed match would be missed evidence.

    if (found[1].rm_so < found[1].rm_eo) {
      stet_push(captures, (Capture){.line = line, .start = found[1].rm_so, .end = found[1].rm_eo});
    }
    from = found[0].rm_eo > from ? found[0].rm_eo : from + 1;
    while (from < size && continues_character(text.data[from])) from++;
  }
}

static bool is_ascii(Bytes text) {
  uint8_t bits = 0;
  for (size_t i = 0; i < text.size; i++) bits |= text.data[i];
  return bits < 0x80;
}

static CaptureList patterns_Pattern_captures(Pattern *self, BytesList lines) {
  CaptureList captures = {0};
  for (size_t line = 0; line < lines.size; line++) {
    if (is_ascii(lines.data[line])) {
      add_captures(&captures, &self->for_ascii, lines.data[line], line);
    } else {
      locale_t before = uselocale(self->locale);
      add_captures(&captures, &self->for_utf8, lines.data[line], line);
      uselocale(before);
    }
  }
  return captures;
}
