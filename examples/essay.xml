<?xml version="1.0" encoding="UTF-8"?>
<assessmentItem xmlns="http://www.imsglobal.org/xsd/imsqti_v2p1"
    identifier="essay" title="Tides" adaptive="false" timeDependent="false">
  <responseDeclaration identifier="RESPONSE" cardinality="single" baseType="string"/>
  <outcomeDeclaration identifier="SCORE" cardinality="single" baseType="float" normalMaximum="10"/>
  <itemBody>
    <extendedTextInteraction responseIdentifier="RESPONSE">
      <prompt>Explain why most coasts have two high tides a day.</prompt>
    </extendedTextInteraction>
  </itemBody>
</assessmentItem>
