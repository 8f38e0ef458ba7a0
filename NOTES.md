# Notes

## Open questions
- **How is a name or a reference code recognized?** SPEC.md doesn't say. Every value that fills a
  placeholder is protected, whatever its column is called. So is a word of the template that looks
  like a code. A name, or a code with no digit, that's typed straight into a template can't be told
  from other words, and has to be made a placeholder.
- **Which basic alphabet does the carrier use?** We assume GSM 03.38 with its extension table, and
  without the Portuguese shift tables. With those, á, ã and ç would be cheap.

## Rules that must always hold
1. Joining the parts gives back the exact message.
2. A character that takes two units is never split between parts.
3. No part is over its size limit, and we never count more parts than the message needs.
4. A suggestion never touches a customer's name or a reference code.
5. A suggestion uses only approved substitutions, and really saves a part.
6. Characters are classified by the old C module, and by nothing else.
