// The C side of patterns.stet. It never calls setlocale, so expressions match bytes.
// cc: -D_GNU_SOURCE
#include <limits.h>
#include <regex.h>
#include <stdlib.h>
#include <string.h>
#include "stet.h"

struct Pattern {
  regex_t regex;
};

static void patterns_free_Pattern(Pattern *self) {
  regfree(&self->regex);
  free(self);
}

static StetOutcome patterns_Pattern_compile(Text expression, StetOutcome ok(Pattern *result)) {
  if (strlen(expression.data) != expression.size) return stet_fail("it has a zero byte");
  Pattern *pattern = malloc(sizeof *pattern);
  if (!pattern) abort();

  int error = regcomp(&pattern->regex, expression.data, REG_EXTENDED);
  if (error) {
    char reason[128];
    regerror(error, &pattern->regex, reason, sizeof reason);
    free(pattern);
    return stet_fail("%s", reason);
  }

  if (pattern->regex.re_nsub != 1) {
    patterns_free_Pattern(pattern);
    return stet_fail("it needs exactly one group in parentheses");
  }

  return ok(pattern);
}

static void add_captures(CaptureList *captures, const regex_t *regex, Bytes text, size_t line) {
  if (text.size > INT_MAX) abort();  // glibc's offsets are ints.
  for (regoff_t from = 0, size = text.size; from < size;) {
    // With REG_STARTEND, the line needn't end in a zero byte, and may have some inside.
    regmatch_t found[2] = {{.rm_so = from, .rm_eo = size}};
    int error = regexec(regex, (const char *)text.data, 2, found, REG_STARTEND);
    if (error == REG_NOMATCH) return;
    if (error) abort();  // Memory has run out, and a missed match would be missed evidence.

    if (found[1].rm_so < found[1].rm_eo) {
      stet_push(captures, (Capture){.line = line, .start = found[1].rm_so, .end = found[1].rm_eo});
    }
    from = found[0].rm_eo > from ? found[0].rm_eo : from + 1;
  }
}

static CaptureList patterns_Pattern_captures(Pattern *self, BytesList lines) {
  CaptureList captures = {0};
  for (size_t line = 0; line < lines.size; line++) {
    add_captures(&captures, &self->regex, lines.data[line], line);
  }
  return captures;
}
