import server/scenarios { anonymous }
import ./caseload
import ./helpers { address_of, introducing, signed_in }
import ./main { play_without }
import ./people
import ./reset

test "with no sender's address, whatever would mail a link is refused" with scenarios {
  play_without("MAIL_FROM", () => {
    (admin, refusal) = (signed_in("admin"), "This site can't send email yet.")
    inviting = Server.people.invite("Pia", address_of("Pia"), :intermediary)
    resetting = Server.reset.send_link(address_of("admin"))
    expect admin.send(introducing("Ada", "Ruth")) fails e and e.message == refusal
    expect admin.send(inviting) fails e and e.message == refusal
    expect anonymous().send(resetting) fails e and e.message == refusal

    expect admin.send(Server.caseload.list()).is_empty()
    expect admin.send(Server.people.list()).map(it => it.email) == [address_of("admin")]
  })
}
