{"notebook":{"readings":[{"id":"64a2e283-a5cb-4697-b4ff-e9c8d61e2077","author":"Reed","title":"","year":"","choices":{"cutting":"merging","caution":"keen","picked_pages":[],"skipped_lines":[[1,true]],"approved_mends":[],"finds_notes":true,"note_starts":[],"dropped_calls":[]}},{"id":"4c9fd070-ab57-4a10-bf08-795f5ac27681","author":"Reed","title":"","year":"","choices":{"cutting":"merging","caution":"keen","picked_pages":[],"skipped_lines":[],"approved_mends":[],"finds_notes":true,"note_starts":[],"dropped_calls":[]}},{"id":"c8924d7f-77ee-4531-a51e-98a63c7efae6","author":"Reed","title":"","year":"","choices":{"cutting":"merging","caution":"keen","picked_pages":[],"skipped_lines":[],"approved_mends":[],"finds_notes":true,"note_starts":[],"dropped_calls":[]}},{"id":"75efba77-37a6-4983-accd-24d9ae9385c3","author":"Reed","title":"","year":"","choices":{"cutting":"merging","caution":"keen","picked_pages":[],"skipped_lines":[],"approved_mends":[],"finds_notes":true,"note_starts":[],"dropped_calls":[]}},{"id":"9024e701-29ad-4291-9d80-7eccbc0a7db2","author":"Reed","title":"","year":"","choices":{"cutting":"inline","caution":"keen","picked_pages":[],"skipped_lines":[],"approved_mends":[],"finds_notes":true,"note_starts":[],"dropped_calls":[]}}],"chapters":[],"quotes":[{"id":"ab1497c3-ab3e-4b4d-969b-657068921684","reading_id":"64a2e283-a5cb-4697-b4ff-e9c8d61e2077","clip":{"from":11,"to":15,"struck":[12],"insertions":[],"accepted":[12],"accepted_wording":"Monck … drained the fen."},"note":""},{"id":"0632cb74-8e96-416e-9531-d0c414f63933","reading_id":"4c9fd070-ab57-4a10-bf08-795f5ac27681","clip":{"from":8,"to":12,"struck":[8],"insertions":[],"accepted":[]},"note":""},{"id":"d31b0566-df40-4040-a767-798f9cdb449e","reading_id":"c8924d7f-77ee-4531-a51e-98a63c7efae6","clip":{"from":1,"to":7,"struck":[1,2,3,4,5],"insertions":[],"accepted":[]},"note":""},{"id":"f65f501b-06ed-446b-af31-eb45137f84e5","reading_id":"75efba77-37a6-4983-accd-24d9ae9385c3","clip":{"from":8,"to":12,"struck":[],"insertions":[],"accepted":[]},"note":""}],"negations":["not","n't","no","never","neither","nor","none","nobody","nothing","nowhere","cannot","without","hardly","scarcely","barely","rarely","seldom"],"style":"apa"},"texts":{"64a2e283-a5cb-4697-b4ff-e9c8d61e2077":"[p. 41]\nIt is not true that\nCopyright 1998 Fen Press.\n[p. 42]\nMonck never drained the fen.","4c9fd070-ab57-4a10-bf08-795f5ac27681":"[p. 41]\nIt is not true that in Sept. 1650 Monck drained the fen.","c8924d7f-77ee-4531-a51e-98a63c7efae6":"[p. 41]\nRents rose and\n[p. 42]\n\fwages fell.\n\f","75efba77-37a6-4983-accd-24d9ae9385c3":"[p. 41]\nThe vote was held in May. No\n\nEnglishman would serve the king.","9024e701-29ad-4291-9d80-7eccbc0a7db2":"[Page break]-[p. 41]-Rents rose."}}
